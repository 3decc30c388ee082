// How the files in a shift's folder are named.
//
// Routes that have passed the check are named `checked.MODE.QUALITY.DIGEST`, or `stopped.…` if they
// were stopped early. If the job has inputs, the name also ends in `.TAG`, and `inputs.TAG` records
// what they held.
import codec
import json
import sha256
import ./digest { Digest, digest_size, is_hex, parse_digest }
import ./grade { Grade }
import ./inputs { Basis }
import ./job { Name, Quality }

const tag_size = digest_size

// What a checked file's name says.
pub data Label { mode: Name, quality: Quality, is_stopped_early: Bool, digest: Digest?, tag: Text? }

pub fn for_routes(grade: Grade) -> Text {
  kind: Str = if grade.is_stopped_early { "stopped" } else { "checked" }
  name = "{kind}.{grade.mode}.{grade.quality}.{grade.digest.hex(digest_size)}"
  if tag_for(grade.basis) is some(tag) { "{name}.{tag}" } else { name }
}

pub fn for_record(tag: Str) -> Text { "inputs.{tag}" }

pub fn for_handwritten(digest: Digest) -> Text { "by-hand.{digest.hex(digest_size)}" }

pub fn tag_for(basis: Basis) -> Text? {
  if basis.fingerprints.is_empty() { return none }
  codec.hex(sha256.sha256(json.encode(basis))).first_bytes(tag_size)
}

// Returns none unless it's the name of a checked file.
pub fn parse(name: [u8]) -> Label? {
  parts = (try name.utf8()).split('.').list()
  [kind, mode, quality, ..] = parts else return none
  if kind is not ("checked" | "stopped") { return none }
  (digest, tag) = try (parse_suffix(parts[3..]) else parse_older_suffix(parts[3..]))
  Label {
    mode: try Name.of(mode),
    quality: try Quality.of(try quality.to_int()),
    is_stopped_early: kind == "stopped",
    digest,
    tag,
  }
}

fn parse_suffix(parts: [Str]) -> (Digest?, Text?)? {
  match parts {
    [digest] => (try parse_digest(digest), none)
    [digest, tag] if is_hex(tag, tag_size) => (try parse_digest(digest), tag)
    else => none
  }
}

// Whether a file is for other inputs than the answer, or has other routes of its mode and quality.
pub fn is_superseded(name: Str, answer: Grade) -> Bool {
  if tag_for(answer.basis) is some(current) and tag_in(name) is some(tag) and tag != current {
    return true
  }

  label = parse(name) else return false
  label.mode == answer.mode
    and label.quality == answer.quality
    and label.is_stopped_early == answer.is_stopped_early
    and name != for_routes(answer)
}

// The tag of a checked file or a record.
fn tag_in(name: Str) -> Text? {
  tag = name.strip_prefix("inputs.") else return parse(name)?.tag
  if is_hex(tag, tag_size) or is_older_tag(tag) { tag } else { none }
}

// Older versions had a longer tag, and left out the digest. The rest of this file is for their
// sake.
fn is_older_tag(text: Str) -> Bool { is_hex(text, 26) }

fn parse_older_suffix(parts: [Str]) -> (Digest?, Text?)? {
  match parts {
    [] => (none, none)
    [tag] if is_older_tag(tag) => (none, tag)
    else => none
  }
}

// What the file's bytes have to match, if anything. With no digest in its name, it's trusted as a
// run finds it, but has to stay like that.
pub fn Label.expected_digest(self, as_found: Digest? = none) -> Digest? { @digest else as_found }
