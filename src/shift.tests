import system { FakeDisk }

with Fs, Disk, FileInfo, FileControl = FakeDisk.new()

// Each offer is a run of its own, whose answer is its quality in digits. These tests list no modes,
// so an answer keeps the quality that it was published with.
fn offer(quality: Quality) -> Quality {
  shift = Shift.open("monday", [])
  io.save(shift.candidate(), "{quality}", durable: false)
  shift.publish(Grade { mode: "mode", quality }).quality
}

// Also checks that the answer is the one that its grade says it is.
fn standing() -> Quality? {
  grade = try published_in("monday", [])
  expect io.read_text("monday/answer") == "{grade.quality}"
  grade.quality
}

test "the answer is the best that was ever offered" (qualities: List<Quality>) {
  for at, quality in qualities {
    best = qualities[..at + 1].max()
    expect offer(quality) == best and standing() == best
  }
}

test "a power cut leaves the old answer or the new one, and a worse one can't follow it" {
  _ = offer(40)
  Disk.power_loss_after = each(0..20)
  is_done = (offer(100) == 100) catch _ { false }
  Disk.restart(each(0..8))

  survivor = standing()
  expect survivor == 100 or (survivor == 40 and not is_done)
  _ = offer(70)
  expect standing() == if survivor == 100 { 100 } else { 70 }
}

test "a second run is kept out until the first has ended" {
  first = Shift.open("monday", [])
  expect offer(40) fails e and "{e}".contains("another run")
  _ = take first
  expect offer(40) == 40
}

test "an answer that someone wrote by hand is left alone" {
  io.make_folders("monday")
  io.save("monday/answer", "by hand")
  expect offer(100) fails e and "{e}".contains("unknown quality")
  expect io.read_text("monday/answer") == "by hand"
}

test "removing the answer or its file starts the shift afresh" {
  _ = offer(100)
  io.remove("monday/{each("answer", "checked.mode.100")}")
  expect offer(40) == 40 and standing() == 40
}

test "an answer that a run has found outlasts a power cut, wherever the last run was killed" {
  _ = offer(40)
  Fs.snapshot_at = each(0..12)
  _ = offer(100)
  with Fs, Disk, FileInfo, FileControl = Fs.at_snapshot() {
    found = Shift.open("monday", []).published()?.quality
    Disk.restart(each(0..8))
    expect found is not none and standing() == found
  }
}

test "an answer that's reported as published outlasts a power cut, even after a disk error" {
  shift = Shift.open("monday", [])
  io.save(shift.candidate(), "100", durable: false)
  Fs.failing_changes = [each(0..8)]
  _ = shift.publish(Grade { mode: "better", quality: 100 }) catch _ {}
  Fs.failing_changes = []

  io.save(shift.candidate(), "40", durable: false)
  reported = shift.publish(Grade { mode: "fallback", quality: 40 }).quality
  Disk.restart(each(0..8))
  expect standing() == reported
}

test "a grade reads back from its file's name" (grade: Grade) {
  expect Grade.from_file_name(grade.file_name()) == grade
}

test "the longest name and the highest quality can be published" {
  grade = Grade { mode: "m".repeat(200), quality: Int.max_value() }
  shift = Shift.open("monday", [])
  shift.prepare_candidate()
  expect shift.publish(grade) == grade and shift.published() == grade
}

test "a link that the program didn't make is left alone" {
  target = each("routes", "checked.mode.0", "checked.mode.high", "checked.a.b.40")
  io.make_folders("monday")
  io.save("monday/{target}", "by hand")
  file_details.make_symlink_below(io.Folder.open_to_edit("monday"), "answer", target)
  expect offer(100) fails e and "{e}".contains("unknown quality")
  expect io.read_text("monday/answer") == "by hand"
}
