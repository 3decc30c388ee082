// Where a shift's folder is, and whether it's still the one that the run opened.
import io
import ./lookup

// Commands reach the folder by its path, and publishing by its handle, so the two have to stay the
// same.
pub type Site { pub readonly path: Path, real_path: Text, identity: io.Stat }

pub fn Site.new(path: Path, identity: io.Stat) -> Site {
  Site { path, real_path: io.real_path(path), identity }
}

// A relative path moves with the working folder, so only the real path shows that move.
pub fn Site.is_displaced(self) -> Bool {
  found = io.stat(@path) else return true
  not found.is_same_file(@identity) or io.real_path(@path) != @real_path
}

pub fn Site.is_answer_in_place(self) -> Bool { lookup.is_in_place("{@path}/answer") }
