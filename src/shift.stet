// A shift's folder, and the answer that's published there.
//
// `answer` is a link to a checked file, whose name gives its quality, the digest of its bytes and
// the record of its inputs. So one rename publishes them together, and no crash can leave them
// disagreeing.
import error
import file_details
import io
import json
import ./digest { Digest, digest_of }
import ./file_names
import ./grade { Grade }
import ./inputs { Basis, Look }
import ./job { Mode, Name }

// The answer isn't one that this program published.
pub data ByHand { answer: Text }

pub ByHand is Shown {
  fn text(self) -> LogLine {
    "{@answer} was written by hand, and has an unknown quality, so it won't be replaced"
  }
}

// The answer after an offer of routes, and whether it's those.
pub data Placing { answer: Grade, is_new: Bool }

// The folder that a run opened, and where it was. Commands reach it by its path, and publishing by
// its handle, so the two have to stay the same.
pub type Site { path: Path, real_path: Text, identity: io.Stat }

// A relative path moves with the working folder, so only the real path shows that move.
pub fn Site.is_displaced(self) -> Bool {
  found = io.stat(@path) else return true
  not found.is_same_file(@identity) or io.real_path(@path) != @real_path
}

pub fn Site.is_answer_in_place(self) -> Bool { is_in_place("{@path}/answer") }

// A link that was made by hand may lead where this program isn't allowed to follow.
fn is_in_place(answer: Path) -> Bool {
  found = io.stat(answer) catch io.Error { reason: :denied, .. } { io.stat_no_follow(answer) }
  found is not none
}

// It keeps other runs out of the folder. The system releases the lock however this process ends.
pub type Shift {
  pub readonly site: Site,
  modes: List<Mode>,
  folder: io.Folder,
  _lock: io.Lock,
  first_digest: Digest? = none,
}

pub fn Shift.open(path: Path, take modes: List<Mode>) -> Shift {
  // Whatever answer this run finds will outlast a power cut.
  claim if succeeds {
    after io.Folder.lock(locked, _) returned _ {
      any io.Folder.sync(synced, name) returned _ { identical(synced, locked) and name == "" }
    }
  }

  io.make_folders(path)
  folder = io.Folder.open_to_edit(path)
  lock = folder.lock(0s) catch io.Error { reason: :busy, .. } {
    fail error.other("another run is working on {path.display()}")
  }

  folder.sync()  // An earlier run may have been killed before its link was durable.
  identity = folder.stat() else fail folder.error("", :missing)
  site = Site { path, real_path: io.real_path(path), identity }
  Shift { site, modes, folder, _lock: lock }
}

// The file that an attempt writes, and that the check reads.
pub fn Shift.candidate(self) -> Path { "{@site.path}/candidate" }

// The link that the dairy's own programs read.
pub fn Shift.answer(self) -> Path { "{@site.path}/answer" }

pub fn Shift.log(self, mode: Name) -> Path { "{@site.path}/{mode}.log" }

// Fails unless a command could add to the mode's log. Like the candidate, it's created here so that
// it gets the umask's permissions.
pub fn Shift.prepare_log(self, mode: Name) {
  file = io.open_to_write(@log(mode), durable: false)
  if file.stat().kind is not :file { fail file.error(:not_file) }

  // A log that opens may still be unable to grow, as at a quota, and a command can die of that.
  size = file.size()
  file.add("\n")
  file.resize(size)
}

// It has to be a new file, since the planner of a run that was just killed may still have the old
// one open. Left to the child's start, it would be created for its owner only, whatever the umask.
pub fn Shift.prepare_candidate(self) {
  @discard_candidate()
  _ = @folder.create_new("candidate", replacing: none)
}

pub fn Shift.stat_candidate(self) -> io.Stat? { io.stat(@candidate()) }

// `checked` is from before the check. This fails if anything has written to the file since.
pub fn Shift.digest_candidate(self, checked: io.Stat?) -> Digest {
  digest = digest_of(@candidate())
  if checked is none or @folder.stat("candidate") != checked {
    fail @folder.error("candidate", :changed)
  }

  digest
}

pub fn Shift.discard_candidate(self) { @folder.remove("candidate", durable: false) }

// A second run adds to the file, so that the reasons that the first one gave aren't lost.
pub fn Shift.add_report(self, lines: Str) { @folder.append_lines("report.txt", lines) }

pub fn Shift.published(self) -> Grade? { published_in(@site.path, @modes, @first_digest) }

// An answer with no digest in its name is trusted as it's found, but has to stay like that.
pub fn Shift.first_look(edit self) -> Grade? {
  found = @published()
  @first_digest = found?.digest
  found
}

// Returns none if there's no answer, or if someone has removed the file that it links to. It reads
// all of the answer, and fails with ByHand unless that's what was published.
pub fn published_in(path: Path, modes: [Mode], first_digest: Digest? = none) -> Grade? {
  // The answer has the bytes that its name says.
  claim if succeeds and result is some(found) {
    last digest_of(_) returned found.digest
      and last file_names.parse(_) returned some(label)
      and (label.digest is none or label.digest == found.digest)
  }

  // Stopped routes stay so, and never take on their mode's full quality.
  claim if succeeds and result is some(found) {
    last file_names.parse(_) returned some(parsed)
      and found.is_stopped_early == parsed.is_stopped_early
      and (not found.is_stopped_early or found.quality == parsed.quality or any mode in modes {
        worth = mode.stopped_quality else parsed.quality
        mode.name == found.mode
          and found.quality == if worth < mode.quality { worth } else { max(mode.quality - 1, 1) }
      })
  }

  // Nor do they keep that mode from improving on them, unless it's worth just 1.
  claim if succeeds and result is some(found) and found.is_stopped_early {
    if modes.first_where(other => other.name == found.mode) is some(mode) {
      found.quality < mode.quality or found.quality == 1
    }
  }

  answer: Path = "{path}/answer"
  if not is_in_place(answer) { return none }
  target = file_details.link_target(answer) catch io.Error { reason: :invalid, .. } { [] }
  label = file_names.parse(target) else fail ByHand { answer: answer.display() }

  // `plan` takes no lock, so by now a run may have pointed the link at other routes.
  digest = digest_of("{path}/{target.utf8_lossy()}")
  if label.expected_digest(first_digest) is some(expected) and digest != expected {
    fail ByHand { answer: answer.display() }
  }

  basis = if label.tag is some(tag) { read_basis(path, tag) } else { Basis {} }
  as_published = Grade {
    mode: label.mode,
    quality: label.quality,
    is_stopped_early: label.is_stopped_early,
    basis,
    digest,
  }

  Grade { ..as_published, quality: as_published.worth_today(modes) }
}

// A lost record leaves the answer stale. A disk error fails, since it may pass, and current routes
// would have been replaced meanwhile.
fn read_basis(path: Path, tag: Str) -> Basis {
  record = io.read_text("{path}/{file_names.for_record(tag)}") catch io.Error {
    reason: :missing | :denied | :not_utf8,
    ..,
  } {
    return Basis {}
  }

  json.try_decode<Basis>(record) else Basis {}
}

// Publishes the candidate if it may replace the answer.
pub fn Shift.publish(self, grade: Grade, look: Look) -> Placing {
  claim before Shift.replace_answer(_, new) {
    last Shift.published returned was and may_replace(new, was, look)
  }

  // The answer that it looked up is the one in the folder that it changes.
  claim before Shift.replace_answer(_, _) {
    last Site.is_displaced returned false
      and after Shift.published(_) returned _ { Site.is_displaced called }
  }

  // Stopped routes never replace those that are as good for the same inputs, current or not.
  claim before Shift.replace_answer(_, new) {
    last Shift.published returned was
      and if new.is_stopped_early
          and was is some(standing)
          and look.finds_alike(standing.basis, new.basis) {
            new.quality > standing.quality
          }
  }

  claim if succeeds and (result.is_new or look.confirms(grade.basis)) {
    result.answer.quality >= grade.quality
  }

  if @published() is some(standing) and standing.holds_against(grade, look) {
    @sync()
    return Placing { answer: standing, is_new: false }
  }

  if @site.is_displaced() { fail @folder.error("", :changed) }
  @replace_answer(grade)
  @remove_outdated(grade) catch e { Log.line("warning: {e}") }
  Placing { answer: grade, is_new: true }
}

// An earlier attempt may have made the link, and then failed to sync it.
pub fn Shift.sync(self) { @folder.sync() }

// Current routes are only ever replaced by better current ones.
spec fn may_replace(new: Grade, was: Grade?, look: Look) -> Bool {
  if was is some(standing) and look.confirms(standing.basis) {
    look.confirms(new.basis) and new.quality > standing.quality
  } else {
    true
  }
}

fn Shift.replace_answer(self, grade: Grade) {
  if file_names.tag_for(grade.basis) is some(tag) {
    @folder.save(file_names.for_record(tag), json.encode(grade.basis))
  }

  name = file_names.for_routes(grade)
  @rescue(name)
  @folder.rename("candidate", name)
  @folder.remove("answer.new", durable: false)
  file_details.make_symlink_below(@folder, "answer.new", name)
  @folder.rename("answer.new", "answer")
}

// Without this, each change to the inputs or fresh start would leave its routes on the disk.
fn Shift.remove_outdated(self, answer: Grade) {
  for name in @folder.list_names() {
    if not file_names.is_superseded(name, answer) { continue }
    @rescue(name)
    @folder.remove(name, durable: false)
  }
}

// Routes may have been written by hand through a link that has since been moved aside. This gives
// them a name that's never replaced or removed.
fn Shift.rescue(self, name: Str) {
  expected = file_names.parse(name)?.expected_digest() else return
  digest = digest_of("{@site.path}/{name}") catch io.Error { reason: :missing | :denied, .. } {
    return
  }

  if digest == expected { return }

  kept = file_names.for_handwritten(digest)
  @folder.rename(name, kept)
  Log.line("warning: {name} was written by hand, and has been kept as {kept}")
}
