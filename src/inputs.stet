// The files that the planner reads, and what they hold.
import codec
import error
import file_details
import io
import json { Json }
import sha256 { Sha256 }
import system
import tasks

const chunk_size = 65_536

// The SHA-256 of a file's bytes in hex, or "missing". Sizes and times can't stand in for it, since
// a change may keep them.
pub type Fingerprint = Text

pub type Reading = holds(Fingerprint) | unreadable(cause: Text)

pub data Input { name: Text, reading: Reading }

// Each of a job's inputs, as it was at one time.
pub data Look { inputs: List<Input> = [] }

// What each input held when an attempt began. It leaves out those that couldn't be read.
pub data Basis { fingerprints: Map<Text, Fingerprint> = Map() }

pub Basis is Json { is_saved = true }

pub fn Look.basis(self) -> Basis {
  claim every name, content in result.fingerprints {
    any input in @inputs {
      input.name == name and input.reading is :holds(seen) and seen == content
    }
  }

  var basis = Basis {}
  for input in @inputs {
    if input.reading is :holds(content) { basis.fingerprints[input.name] = content }
  }

  basis
}

// Whether routes that were planned on `basis` are current.
pub spec fn Look.confirms(self, basis: Basis) -> Bool {
  every input in @inputs {
    input.reading is :holds(now)
      and basis.fingerprints.get(input.name) is some(then)
      and now == then
  }
}

// The inputs that aren't known to hold what `basis` says.
pub fn Look.mismatches(self, basis: Basis) -> List<Text> {
  claim result.is_empty() == @confirms(basis)

  var names = List<Text>()
  for input in @inputs {
    if input.reading is :holds(content) and basis.fingerprints.get(input.name) == content {
      continue
    }

    names.push(input.name)
  }

  names
}

pub fn Look.matches(self, basis: Basis) -> Bool { @mismatches(basis).is_empty() }

// Whether two attempts are known to have begun with the same bytes in each of these inputs.
pub fn Look.finds_alike(self, one: Basis, other: Basis) -> Bool {
  @inputs.all(input => {
    one.fingerprints.get(input.name) is some(held) and other.fingerprints.get(input.name) == held
  })
}

// If the task is canceled, the inputs that are left may come out as unreadable.
pub fn look(folder: Path, names: [Text]) -> Look {
  claim result.inputs.map(input => input.name) == names

  Look { inputs: names.map(name => Input { name, reading: read_input(locate(folder, name)) }) }
}

// Fails unless each input is either a readable file or missing.
pub fn first_look(folder: Path, names: [Text]) -> Look {
  first = look(folder, names)
  for input in first.inputs {
    if input.reading is :unreadable(cause) {
      fail error.other("can't read an input: {system.unquoted_line(cause)}")
    }
  }

  first
}

// The planner runs in `folder`, and may go anywhere from there.
fn locate(folder: Path, name: Str) -> Path {
  system.any_path(if name.starts_with("/") { name } else { "{folder.display()}/{name}" })
}

fn read_input(path: Path) -> Reading {
  :holds(fingerprint(path) catch e {
    return if e.reason is :missing | :not_folder { :holds("missing") } else { :unreadable("{e}") }
  })
}

// `read_with` would fail on a file that shrinks as it's read, and that's only a change.
pub fn fingerprint(path: Path) -> Fingerprint {
  file = file_details.open_regular_file(path)
  var hash = Sha256.new(), chunk = List.filled(chunk_size, u8(0)), at = 0
  loop {
    size = file.read_at(at, edit chunk)
    hash.add(chunk[..size])
    if size < chunk_size { return codec.hex(hash.digest()) }
    at += size
    if not tasks.yield_now() { fail file.error(:canceled) }  // A cutoff mustn't wait for a look.
  }
}
