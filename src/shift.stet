// A shift's folder, while a run is working in it.
part candidate, publishing

import error
import file_details
import io
import json
import ./digest { Digest, digest_of }
import ./file_names
import ./grade { Grade }
import ./inputs { Look }
import ./job { Mode }
import ./lookup
import ./site { Site }

// It keeps other runs out of the folder. The system releases the lock however this process ends.
pub type Shift {
  pub readonly site: Site,
  pub readonly found: Grade? = none,  // The answer that was there as the run began.
  modes: List<Mode>,
  folder: io.Folder,
  _lock: io.Lock,
}

pub fn Shift.open(path: Path, take modes: List<Mode>) -> Shift {
  // Whatever answer this run finds will outlast a power cut.
  claim if succeeds {
    after io.Folder.lock(locked, _) returned _ {
      any io.Folder.sync(synced, name) returned _ { identical(synced, locked) and name == "" }
    }
  }

  io.make_folders(path)
  folder = io.Folder.open_to_edit(path)
  lock = folder.lock(0s) catch io.Error { reason: :busy, .. } {
    fail error.other("another run is working on {path.display()}")
  }

  folder.sync()  // An earlier run may have been killed before its link was durable.
  identity = folder.stat() else fail folder.error("", :missing)
  var shift = Shift { site: Site(path, identity), modes, folder, _lock: lock }
  shift.found = shift.published()
  shift
}

// The link that the dairy's own programs read.
pub fn Shift.answer(self) -> Path { "{@site.path}/answer" }

// A second run adds to the file, so that the reasons that the first one gave aren't lost.
pub fn Shift.add_report(self, lines: Str) { @folder.append_lines("report.txt", lines) }

pub fn Shift.published(self) -> Grade? { lookup.published_in(@site.path, @modes, @found?.digest) }

// An earlier attempt may have made the link, and then failed to sync it.
pub fn Shift.sync(self) { @folder.sync() }
