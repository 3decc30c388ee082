import system { FakeDisk }
import ./inputs { Basis, Input }
import ./job { Name, Quality }
import ./lookup { ByHand, published_in }
import ./samples { graded, stoppable }

with Fs, Disk, FileInfo, FileControl = FakeDisk.new()

// Each call is a run of its own. It lists no modes, so an answer keeps the quality that it was
// published with.
fn monday() -> Shift { Shift.open("monday", []) }

// With none, the job has no inputs.
fn farms_are(farms: Str?) -> Look {
  content = farms else return Look {}
  Look { inputs: [Input { name: "farms", reading: :holds(content) }] }
}

// Offers routes as an attempt would, and returns the quality of the answer that this leaves. They
// were planned for `farms`, which are unchanged unless `farms_now` is given. They spell out their
// grade unless `text` is given.
fn Shift.offer(
  self,
  quality: Quality,
  farms: Str? = none,
  farms_now: Str? = none,
  mode: Name = "mode",
  is_stopped_early: Bool = false,
  text: Str? = none,
) -> Quality {
  var grade = Grade { ..graded(mode, quality, is_stopped_early), basis: farms_are(farms).basis() }
  io.save(@candidate(), text else spell_out(grade), durable: false)
  grade.digest = @digest_candidate(@stat_candidate())
  @publish(grade, farms_are(farms_now else farms)).answer.quality
}

// Such as "70", or "stopped Ash 70".
fn spell_out(grade: Grade) -> Text {
  early: Str = if grade.is_stopped_early { "stopped " } else { "" }
  farms = grade.basis.fingerprints.get("farms").map(name => "{name} ") else ""
  "{early}{farms}{grade.quality}"
}

// Also checks that the answer is the one that its grade says it is.
fn standing() -> Quality? {
  grade = try published_in("monday", [])
  expect io.read_text("monday/answer") == spell_out(grade)
  grade.quality
}

// The answer's text, after the same check.
fn routes() -> Text {
  expect standing() is not none
  io.read_text("monday/answer")
}

test "the answer is the best that was ever offered" (qualities: List<Quality>) {
  for at, quality in qualities {
    best = qualities[..at + 1].max()
    expect monday().offer(quality) == best and standing() == best
  }
}

test "a power cut leaves the old answer or the new one, and a worse one can't follow it" {
  _ = monday().offer(40)
  Disk.power_loss_after = each(0..20)
  is_done = (monday().offer(100) == 100) catch _ { false }
  Disk.restart(each(0..8))

  survivor = standing()
  expect survivor == 100 or (survivor == 40 and not is_done)
  _ = monday().offer(70)
  expect standing() == if survivor == 100 { 100 } else { 70 }
}

test "a second run is kept out until the first has ended" {
  first = monday()
  expect monday() fails e and "{e}".contains("another run")
  _ = take first
  expect monday().offer(40) == 40
}

test "an answer that someone wrote by hand is left alone" {
  shift = monday()
  io.save("monday/answer", "by hand")
  expect shift.offer(100) fails e and "{e}".contains("unknown quality")
  expect io.read_text("monday/answer") == "by hand"
}

test "removing the answer or its file starts the shift afresh" {
  _ = monday().offer(100)
  file = file_names.for_routes(published_in("monday", []) else panic("there's an answer"))
  io.remove("monday/{each("answer", file)}")
  expect monday().offer(40) == 40 and standing() == 40
}

test "an answer that a run has found outlasts a power cut, wherever the last run was killed" {
  _ = monday().offer(40)
  Fs.snapshot_at = each(0..12)
  _ = monday().offer(100)
  with Fs, Disk, FileInfo, FileControl = Fs.at_snapshot() {
    found = monday().published()?.quality
    Disk.restart(each(0..8))
    expect found is not none and standing() == found
  }
}

test "an answer that's reported as published outlasts a power cut, even after a disk error" {
  shift = monday()
  io.save(shift.candidate(), "100", durable: false)
  digest = digest_of(shift.candidate())
  Fs.failing_changes = [each(0..8)]
  _ = shift.publish(Grade { mode: "better", quality: 100, digest }, Look {}) catch _ {}
  Fs.failing_changes = []

  reported = shift.offer(40, mode: "fallback")
  Disk.restart(each(0..8))
  expect standing() == reported
}

test "the longest name and the highest quality can be published" {
  basis = each(Basis {}, farms_are("Ash").basis())
  shift = monday()
  shift.prepare_candidate()
  grade = Grade {
    mode: "m".repeat(200),
    quality: Int.max_value(),
    is_stopped_early: each(false, true),
    basis,
    digest: digest_of(shift.candidate()),
  }

  expect shift.publish(grade, Look {}).answer == grade and shift.published() == grade
}

test "a link that the program didn't make is left alone" {
  target = each(
    "routes",
    "other.mode.40",
    "checked.mode.0",
    "checked.mode.high",
    "checked.a.b.40",
    "checked.a.40.b",
  )
  shift = monday()
  io.save("monday/{target}", "by hand")
  file_details.make_symlink_below(io.Folder.open_to_edit("monday"), "answer", target)
  expect shift.offer(100) fails e and "{e}".contains("unknown quality")
  expect io.read_text("monday/answer") == "by hand"
}

// The answer after a second offer, when the first was "Ash 70".
fn after_second_offer(planned_for: Str, quality: Quality, farms_now: Str) -> Text {
  _ = monday().offer(70, "Ash")
  _ = monday().offer(quality, planned_for, farms_now)
  routes()
}

test after_second_offer {
  "Ash", 40, "Ash"  => "Ash 70"
  "Ash", 100, "Ash" => "Ash 100"
  "Elm", 100, "Ash" => "Ash 70"
  "Elm", 40, "Elm"  => "Elm 40"
  "Elm", 70, "Elm"  => "Elm 70"
  "Elm", 40, "Oak"  => "Elm 40"
}

test "no power cut or disk error parts an answer from the record of its inputs" {
  _ = monday().offer(70, "Ash")
  step = each(0..30)
  if each(true, false) { Disk.power_loss_after = step } else { Fs.failing_changes = [step] }
  is_done = {
    _ = monday().offer(70, "Elm")
    true
  } catch _ {
    false
  }

  Fs.failing_changes = []
  Disk.restart(each(0..8))
  expect routes() == "Elm 70" or (routes() == "Ash 70" and not is_done)
}

test "an answer whose record is lost matches no inputs" {
  _ = monday().offer(70, "Ash")
  tag = file_names.tag_for(farms_are("Ash").basis()) else panic("it has a record")
  record = "monday/inputs.{tag}"
  match each("removed", "damaged", "private") {
    "removed" => io.remove("monday/inputs.{tag}")
    "damaged" => Fs.files[record] = [255]
    else => Fs.denied = [record]
  }

  expect published_in("monday", [])
    == Grade { mode: "mode", quality: 70, digest: digest_of("monday/answer") }
}

test "routes for earlier inputs don't pile up" {
  io.make_folders("monday")
  io.save("monday/inputs.log", "a mode's errors")
  for farms in ["Ash", "Elm", "Oak"] { _ = monday().offer(70, farms) }
  expect io.list_names("monday").map(name => name.cut('.').0).join(" ")
    == "answer checked inputs inputs"
}

// What routes that were published at 80 are worth, when exact has this stopped_quality.
fn worth_later(mode: Name, is_stopped_early: Bool, stopped_quality: Quality?) -> Quality? {
  _ = monday().offer(80, mode: mode, is_stopped_early: is_stopped_early)
  grade = try published_in("monday", stoppable(exact: stopped_quality).modes())
  expect grade.is_stopped_early == is_stopped_early
  grade.quality
}

test worth_later {
  "exact", true, 90    => 90
  "exact", true, 50    => 50
  "exact", true, none  => 80
  "renamed", true, 90  => 80
  "rough", true, 90    => 39
  "exact", false, 90   => 100
  "renamed", false, 90 => 80
}

// What stopped routes that were published at 80 are worth, when exact has this quality and no
// stopped_quality.
fn worth_once_lowered(quality: Quality) -> Quality? {
  _ = monday().offer(80, mode: "exact", is_stopped_early: true)
  published_in("monday", [Mode { ..stoppable().better[1], quality }])?.quality
}

test worth_once_lowered {
  81 => 80
  80 => 79
  70 => 69
  2  => 1
  1  => 1
}

test "no power cut or disk error turns stopped routes into finished ones, or the reverse" {
  is_first_stopped = each(false, true)
  _ = monday().offer(70, is_stopped_early: is_first_stopped)
  step = each(0..20)
  if each(true, false) { Disk.power_loss_after = step } else { Fs.failing_changes = [step] }
  _ = monday().offer(80, is_stopped_early: not is_first_stopped) catch _ {}
  Fs.failing_changes = []
  Disk.restart(each(0..8))
  expect routes().starts_with("stopped") == (is_first_stopped == (standing() == 70))
}

test "stopped routes for earlier inputs don't pile up" {
  for farms in ["Ash", "Elm", "Oak"] { _ = monday().offer(80, farms, is_stopped_early: true) }
  expect io.list_names("monday").map(name => name.cut('.').0).join(" ") == "answer inputs stopped"
  expect published_in("monday", [])?.basis == farms_are("Oak").basis()
}

test "any other bytes in the answer were written by hand" (published: Text, written: Text) {
  shift = monday()
  _ = shift.offer(40, text: published)
  io.save("monday/answer", written)
  if written == published {
    expect shift.offer(100) == 100
  } else {
    expect shift.offer(100) fails ByHand { .. }
    expect io.read_text("monday/answer") == written
  }
}

test "routes that were written to after their check began aren't published" {
  shift = monday()
  io.save(shift.candidate(), "routes")
  checked = shift.stat_candidate()
  if each(true, false) {
    io.append_lines(shift.candidate(), "junk\n")
  } else {
    io.save(shift.candidate(), "ROUTES")
  }

  expect shift.digest_candidate(checked) fails io.Error { reason: :changed, .. }
}

// As an older version would have.
fn publish_without_digest(name: Str) {
  folder = io.Folder.open_or_create("monday")
  folder.save(name, "Ash 70")
  folder.save("inputs.{"a".repeat(26)}", json.encode(farms_are("Ash").basis()))
  file_details.make_symlink_below(folder, "answer", name)
}

test "an answer with no digest is trusted, but not if it changes during a run" {
  publish_without_digest("checked.mode.70")
  io.save("monday/answer", "edited before the run")
  shift = monday()
  expect shift.found?.quality == 70 and shift.published()?.quality == 70
  io.save("monday/answer", "edited during it")
  expect shift.published() fails ByHand { .. }
}

test "an older version's answer keeps its record of the inputs, and both go when it's replaced" {
  publish_without_digest("checked.mode.70.{"a".repeat(26)}")
  _ = monday().offer(40, "Ash")
  expect routes() == "Ash 70"
  _ = monday().offer(40, "Elm")
  expect routes() == "Elm 40" and io.list_names("monday").size == 3
}

test "routes from earlier fresh starts don't pile up" {
  for text in ["Ash", "Elm", "Oak"] {
    _ = monday().offer(40, text: text)
    io.remove("monday/answer")
  }

  expect io.list_names("monday").size == 1
}

test "routes that were written by hand are kept, even once the link has been moved aside" {
  _ = monday().offer(70, "Ash")
  io.save("monday/answer", "my own routes")
  io.rename("monday/answer", "monday/mine")
  farms = each("Ash", "Elm")
  _ = monday().offer(70, farms)
  [kept] =
    io.list_names("monday").filter(name => name.starts_with("by-hand.")) else panic("it's kept")
  expect routes() == "{farms} 70" and io.read_text("monday/{kept}") == "my own routes"
}

test "routes that are published while the answer is being read aren't taken for handwritten ones" {
  _ = monday().offer(40)
  earlier = file_details.link_target("monday/answer")
  _ = monday().offer(100)
  FileInfo.read_link_in.answer_next(:ok(earlier))
  expect published_in("monday", [])?.quality == 40
}
