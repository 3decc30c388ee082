// A shift's folder, and the answer that's published there.
//
// `answer` is a link to a file named `checked.MODE.QUALITY`. So one rename publishes an answer and
// its quality together, and no crash can leave the two disagreeing.
import error
import file_details
import io
import ./job { Mode, Name, Quality }

// Where an answer came from.
pub data Grade { mode: Name, quality: Quality }

// It keeps other runs out of the folder. The system releases the lock however this process ends.
pub type Shift { path: Path, modes: List<Mode>, folder: io.Folder, _lock: io.Lock }

pub fn Shift.open(path: Path, take modes: List<Mode>) -> Shift {
  // Whatever answer this run finds will outlast a power cut.
  claim if succeeds {
    after io.Folder.lock(locked, _) returned _ {
      any io.Folder.sync(synced, name) returned _ { identical(synced, locked) and name == "" }
    }
  }

  io.make_folders(path)
  folder = io.Folder.open_to_edit(path)
  lock = folder.lock(0s) catch io.Error { reason: :busy, .. } {
    fail error.other("another run is working on {path.display()}")
  }

  folder.sync()  // An earlier run may have been killed before its link was durable.
  Shift { path, modes, folder, _lock: lock }
}

// The file that an attempt writes, and that the check reads.
pub fn Shift.candidate(self) -> Path { "{@path}/candidate" }

// The link that the dairy's own programs read.
pub fn Shift.answer(self) -> Path { "{@path}/answer" }

pub fn Shift.log(self, mode: Name) -> Path { "{@path}/{mode}.log" }

// Fails unless a command could add to the mode's log. Like the candidate, it's created here so that
// it gets the umask's permissions.
pub fn Shift.prepare_log(self, mode: Name) {
  file = io.open_to_write(@log(mode), durable: false)
  if file.stat().kind is not :file { fail file.error(:not_file) }

  // A log that opens may still be unable to grow, as at a quota, and a command can die of that.
  size = file.size()
  file.add("\n")
  file.resize(size)
}

// It has to be a new file, since the planner of a run that was just killed may still have the old
// one open. Left to the child's start, it would be created for its owner only, whatever the umask.
pub fn Shift.prepare_candidate(self) {
  @discard_candidate()
  _ = @folder.create_new("candidate", replacing: none)
}

pub fn Shift.discard_candidate(self) { @folder.remove("candidate", durable: false) }

// A second run adds to the file, so that the reasons that the first one gave aren't lost.
pub fn Shift.add_report(self, lines: Str) { @folder.append_lines("report.txt", lines) }

pub fn Shift.published(self) -> Grade? { published_in(@path, @modes) }

// Returns none if there's no answer, or if someone has removed the file that it links to.
//
// job.json may have changed since, and qualities from two versions of it can't be compared. So the
// answer is worth what `modes` says, and the quality in its name only counts if its mode has gone.
pub fn published_in(path: Path, modes: [Mode]) -> Grade? {
  answer: Path = "{path}/answer"
  if io.stat(answer) is none { return none }
  target = file_details.link_target(answer) catch io.Error { reason: :invalid, .. } { [] }
  grade = Grade.from_file_name(target)
    else fail error.other("{answer.display()} has an unknown quality, so it won't be replaced")
  mode = modes.first_where(other => other.name == grade.mode) else return grade
  Grade { ..grade, quality: mode.quality }
}

// Publishes the candidate unless the answer is already as good, and returns the answer's grade.
pub fn Shift.publish(self, grade: Grade) -> Grade {
  claim before Shift.replace_answer(_, new) {
    last Shift.published returned was and outranks(new, was)
  }

  claim if succeeds { result.quality >= grade.quality }

  if @published() is some(standing) and standing.quality >= grade.quality {
    @folder.sync()  // An earlier attempt may have made the link, and then failed to sync it.
    return standing
  }

  @replace_answer(grade)
  grade
}

spec fn outranks(new: Grade, was: Grade?) -> Bool {
  if was is some(standing) { new.quality > standing.quality } else { true }
}

fn Shift.replace_answer(self, grade: Grade) {
  @folder.rename("candidate", grade.file_name())
  @folder.remove("answer.new", durable: false)
  file_details.make_symlink_below(@folder, "answer.new", grade.file_name())
  @folder.rename("answer.new", "answer")
}

fn Grade.file_name(self) -> Text { "checked.{@mode}.{@quality}" }

fn Grade.from_file_name(name: [u8]) -> Grade? {
  ["checked", mode, quality] = (try name.utf8()).split('.').list() else return none
  Grade { mode: try Name.of(mode), quality: try Quality.of(try quality.to_int()) }
}
