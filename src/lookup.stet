// Finds out which answer is published in a shift's folder. It takes no lock, and changes nothing.
import file_details
import io
import json
import ./digest { Digest, digest_of }
import ./file_names
import ./grade { Grade }
import ./inputs { Basis }
import ./job { Mode }

// The answer isn't one that this program published.
pub data ByHand { answer: Text }

pub ByHand is Shown {
  fn text(self) -> LogLine {
    "{@answer} was written by hand, and has an unknown quality, so it won't be replaced"
  }
}

// A link that was made by hand may lead where this program isn't allowed to follow.
pub fn is_in_place(answer: Path) -> Bool {
  found = io.stat(answer) catch io.Error { reason: :denied, .. } { io.stat_no_follow(answer) }
  found is not none
}

// Returns none if there's no answer, or if someone has removed the file that it links to. It reads
// all of the answer, and fails with ByHand unless that's what was published. `as_found` is the
// digest of the answer that the run began with.
pub fn published_in(path: Path, modes: [Mode], as_found: Digest? = none) -> Grade? {
  // The answer has the bytes that its name says.
  claim if succeeds and result is some(found) {
    last digest_of(_) returned found.digest
      and last file_names.parse(_) returned some(label)
      and (label.digest is none or label.digest == found.digest)
  }

  // Stopped routes stay so, and never take on their mode's full quality.
  claim if succeeds and result is some(found) {
    last file_names.parse(_) returned some(parsed)
      and found.is_stopped_early == parsed.is_stopped_early
      and (not found.is_stopped_early or found.quality == parsed.quality or any mode in modes {
        worth = mode.stopped_quality else parsed.quality
        mode.name == found.mode
          and found.quality == if worth < mode.quality { worth } else { max(mode.quality - 1, 1) }
      })
  }

  // Nor do they keep that mode from improving on them, unless it's worth just 1.
  claim if succeeds and result is some(found) and found.is_stopped_early {
    if modes.first_where(other => other.name == found.mode) is some(mode) {
      found.quality < mode.quality or found.quality == 1
    }
  }

  answer: Path = "{path}/answer"
  if not is_in_place(answer) { return none }
  target = file_details.link_target(answer) catch io.Error { reason: :invalid, .. } { [] }
  label = file_names.parse(target) else fail ByHand { answer: answer.display() }

  // `plan` takes no lock, so by now a run may have pointed the link at other routes.
  digest = digest_of("{path}/{target.utf8_lossy()}")
  if label.expected_digest(as_found) is some(expected) and digest != expected {
    fail ByHand { answer: answer.display() }
  }

  basis = if label.tag is some(tag) { read_basis(path, tag) } else { Basis {} }
  as_published = Grade {
    mode: label.mode,
    quality: label.quality,
    is_stopped_early: label.is_stopped_early,
    basis,
    digest,
  }

  Grade { ..as_published, quality: as_published.worth_today(modes) }
}

// A lost record leaves the answer stale. A disk error fails, since it may pass, and current routes
// would have been replaced meanwhile.
fn read_basis(path: Path, tag: Str) -> Basis {
  record = io.read_text("{path}/{file_names.for_record(tag)}") catch io.Error {
    reason: :missing | :denied | :not_utf8,
    ..,
  } {
    return Basis {}
  }

  json.try_decode<Basis>(record) else Basis {}
}
