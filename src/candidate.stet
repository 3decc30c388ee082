// The routes that an attempt is working on, until they're published or discarded.
part of shift

// The file that an attempt writes, and that the check reads.
pub fn Shift.candidate(self) -> Path { "{@site.path}/candidate" }

// It has to be a new file, since the planner of a run that was just killed may still have the old
// one open. Left to the child's start, it would be created for its owner only, whatever the umask.
pub fn Shift.prepare_candidate(self) {
  @discard_candidate()
  _ = @folder.create_new("candidate", replacing: none)
}

pub fn Shift.stat_candidate(self) -> io.Stat? { io.stat(@candidate()) }

// `checked` is from before the check. This fails if anything has written to the file since.
pub fn Shift.digest_candidate(self, checked: io.Stat?) -> Digest {
  digest = digest_of(@candidate())
  if checked is none or @folder.stat("candidate") != checked {
    fail @folder.error("candidate", :changed)
  }

  digest
}

pub fn Shift.discard_candidate(self) { @folder.remove("candidate", durable: false) }
