// A shift's folder, and the answer that's published there.
//
// `answer` is a link to a file named `checked.MODE.QUALITY`. So one rename publishes an answer and
// its quality together, and no crash can leave the two disagreeing. If the job has inputs, the name
// also ends in `.TAG`, and `inputs.TAG` records what they held, so the same goes for that.
//
// Routes that were stopped early have passed the check too, but their name begins with `stopped`.
import codec
import error
import file_details
import io
import json
import sha256
import ./inputs { Basis, Look }
import ./job { Mode, Name, Quality }

// The hex digits in a tag. With the longest name and quality, a file's name just fits in 255 bytes.
const tag_size = 26

// Where an answer came from.
pub data Grade {
  mode: Name,
  quality: Quality,
  is_stopped_early: Bool = false,
  basis: Basis = Basis {},
}

// The answer after an offer of routes, and whether it's those.
pub data Placing { answer: Grade, is_new: Bool }

// The folder that a run opened, and where it was. Commands reach it by its path, and publishing by
// its handle, so the two have to stay the same.
pub type Site { path: Path, real_path: Text, identity: io.Stat }

// A relative path moves with the working folder, so only the real path shows that move.
pub fn Site.is_displaced(self) -> Bool {
  found = io.stat(@path) else return true
  not found.is_same_file(@identity) or io.real_path(@path) != @real_path
}

pub fn Site.has_answer(self) -> Bool { io.stat("{@path}/answer") is not none }

// It keeps other runs out of the folder. The system releases the lock however this process ends.
pub type Shift { pub readonly site: Site, modes: List<Mode>, folder: io.Folder, _lock: io.Lock }

pub fn Shift.open(path: Path, take modes: List<Mode>) -> Shift {
  // Whatever answer this run finds will outlast a power cut.
  claim if succeeds {
    after io.Folder.lock(locked, _) returned _ {
      any io.Folder.sync(synced, name) returned _ { identical(synced, locked) and name == "" }
    }
  }

  io.make_folders(path)
  folder = io.Folder.open_to_edit(path)
  lock = folder.lock(0s) catch io.Error { reason: :busy, .. } {
    fail error.other("another run is working on {path.display()}")
  }

  folder.sync()  // An earlier run may have been killed before its link was durable.
  identity = folder.stat() else fail folder.error("", :missing)
  site = Site { path, real_path: io.real_path(path), identity }
  Shift { site, modes, folder, _lock: lock }
}

// The file that an attempt writes, and that the check reads.
pub fn Shift.candidate(self) -> Path { "{@site.path}/candidate" }

// The link that the dairy's own programs read.
pub fn Shift.answer(self) -> Path { "{@site.path}/answer" }

pub fn Shift.log(self, mode: Name) -> Path { "{@site.path}/{mode}.log" }

// Fails unless a command could add to the mode's log. Like the candidate, it's created here so that
// it gets the umask's permissions.
pub fn Shift.prepare_log(self, mode: Name) {
  file = io.open_to_write(@log(mode), durable: false)
  if file.stat().kind is not :file { fail file.error(:not_file) }

  // A log that opens may still be unable to grow, as at a quota, and a command can die of that.
  size = file.size()
  file.add("\n")
  file.resize(size)
}

// It has to be a new file, since the planner of a run that was just killed may still have the old
// one open. Left to the child's start, it would be created for its owner only, whatever the umask.
pub fn Shift.prepare_candidate(self) {
  @discard_candidate()
  _ = @folder.create_new("candidate", replacing: none)
}

pub fn Shift.discard_candidate(self) { @folder.remove("candidate", durable: false) }

// A second run adds to the file, so that the reasons that the first one gave aren't lost.
pub fn Shift.add_report(self, lines: Str) { @folder.append_lines("report.txt", lines) }

pub fn Shift.published(self) -> Grade? { published_in(@site.path, @modes) }

// Returns none if there's no answer, or if someone has removed the file that it links to.
pub fn published_in(path: Path, modes: [Mode]) -> Grade? {
  // Stopped routes stay so, and never take on their mode's full quality.
  claim if succeeds and result is some(found) {
    last parse_file_name(_) returned some(parsed)
      and found.is_stopped_early == parsed.0.is_stopped_early
      and (not found.is_stopped_early or found.quality == parsed.0.quality or any mode in modes {
        mode.name == found.mode and mode.stopped_quality == found.quality
      })
  }

  answer: Path = "{path}/answer"
  if io.stat(answer) is none { return none }
  target = file_details.link_target(answer) catch io.Error { reason: :invalid, .. } { [] }
  (named, tag) = parse_file_name(target)
    else fail error.other("{answer.display()} has an unknown quality, so it won't be replaced")
  grade = if tag is some(known) { Grade { ..named, basis: read_basis(path, known) } } else { named }
  Grade { ..grade, quality: grade.worth_today(modes) }
}

// job.json may have changed since, and qualities from two versions of it can't be compared. So the
// answer is worth what `modes` says, and the quality in its name only counts if that has gone.
fn Grade.worth_today(self, modes: [Mode]) -> Quality {
  mode = modes.first_where(other => other.name == @mode) else return @quality
  if @is_stopped_early { mode.stopped_quality else @quality } else { mode.quality }
}

// A stale answer counts as none.
pub fn if_current(answer: Grade?, look: Look) -> Grade? {
  claim result == if answer is some(grade) and look.confirms(grade.basis) { answer } else { none }

  if look.matches((try answer).basis) { answer } else { none }
}

// A lost record leaves the answer stale. A disk error fails, since it may pass, and current routes
// would have been replaced meanwhile.
fn read_basis(path: Path, tag: Str) -> Basis {
  record = io.read_text("{path}/inputs.{tag}") catch io.Error {
    reason: :missing | :denied | :not_utf8,
    ..,
  } {
    return Basis {}
  }

  json.try_decode<Basis>(record) else Basis {}
}

// Publishes the candidate if it may replace the answer.
pub fn Shift.publish(self, grade: Grade, look: Look) -> Placing {
  claim before Shift.replace_answer(_, new) {
    last Shift.published returned was and may_replace(new, was, look)
  }

  // The answer that it looked up is the one in the folder that it changes.
  claim before Shift.replace_answer(_, _) {
    last Site.is_displaced returned false
      and after Shift.published(_) returned _ { Site.is_displaced called }
  }

  // Stopped routes never replace those that are as good for the same inputs, current or not.
  claim before Shift.replace_answer(_, new) {
    last Shift.published returned was
      and if new.is_stopped_early
          and was is some(standing)
          and look.finds_alike(standing.basis, new.basis) {
            new.quality > standing.quality
          }
  }

  claim if succeeds and (result.is_new or look.confirms(grade.basis)) {
    result.answer.quality >= grade.quality
  }

  if @published() is some(standing) and standing.holds_against(grade, look) {
    @sync()
    return Placing { answer: standing, is_new: false }
  }

  if @site.is_displaced() { fail @folder.error("", :changed) }
  @replace_answer(grade)
  @remove_outdated(grade) catch e { Log.line("warning: {e}") }
  Placing { answer: grade, is_new: true }
}

// An earlier attempt may have made the link, and then failed to sync it.
pub fn Shift.sync(self) { @folder.sync() }

fn Grade.holds_against(self, rival: Grade, look: Look) -> Bool {
  if look.matches(@basis) {
    return @quality >= rival.quality or not look.matches(rival.basis)
  }

  // Stopped routes may be worse than the answer that their mode set out to improve on. A change
  // that has made both stale doesn't make them any better.
  rival.is_stopped_early and @quality >= rival.quality and look.finds_alike(@basis, rival.basis)
}

// Current routes are only ever replaced by better current ones.
spec fn may_replace(new: Grade, was: Grade?, look: Look) -> Bool {
  if was is some(standing) and look.confirms(standing.basis) {
    look.confirms(new.basis) and new.quality > standing.quality
  } else {
    true
  }
}

fn Shift.replace_answer(self, grade: Grade) {
  if grade.tag() is some(tag) { @folder.save("inputs.{tag}", json.encode(grade.basis)) }
  @folder.rename("candidate", grade.file_name())
  @folder.remove("answer.new", durable: false)
  file_details.make_symlink_below(@folder, "answer.new", grade.file_name())
  @folder.rename("answer.new", "answer")
}

// Without this, each change to the inputs would leave its routes on the disk.
fn Shift.remove_outdated(self, answer: Grade) {
  current = answer.tag() else return
  for name in @folder.list_names() {
    if tag_in(name) is some(tag) and tag != current { @folder.remove(name, durable: false) }
  }
}

fn Grade.tag(self) -> Text? {
  if @basis.fingerprints.is_empty() { return none }
  codec.hex(sha256.sha256(json.encode(@basis))).first_bytes(tag_size)
}

fn Grade.file_name(self) -> Text {
  kind: Str = if @is_stopped_early { "stopped" } else { "checked" }
  name = "{kind}.{@mode}.{@quality}"
  if @tag() is some(tag) { "{name}.{tag}" } else { name }
}

// The tag of a checked file or a record.
fn tag_in(name: Str) -> Str? {
  match name.split('.').list() {
    ["checked" | "stopped", _, _, tag] | ["inputs", tag] if is_tag(tag) => tag
    else => none
  }
}

fn is_tag(text: Str) -> Bool { text.size == tag_size and codec.from_hex(text) is not none }

// Returns the grade without its basis, and the tag of the record that has that.
fn parse_file_name(bytes: [u8]) -> (Grade, Str?)? {
  name = try bytes.utf8()
  tag = tag_in(name)
  untagged = if tag is none { name } else { name.cut_last('.').0 }
  [kind, mode, quality] = untagged.split('.').list() else return none
  if kind is not ("checked" | "stopped") { return none }
  grade = Grade {
    mode: try Name.of(mode),
    quality: try Quality.of(try quality.to_int()),
    is_stopped_early: kind == "stopped",
  }

  (grade, tag)
}
