import system { FakeDisk }

with Fs, Disk, FileInfo, FileControl = FakeDisk.new()

// Each offer is a run of its own, whose answer is its quality in digits.
fn offer(quality: Quality) -> Quality {
  shift = Shift.open("monday")
  io.save(shift.candidate(), "{quality}", durable: false)
  shift.publish(Grade { mode: "mode", quality }).quality
}

// Also checks that the answer is the one that its grade says it is.
fn standing() -> Quality? {
  grade = try published_in("monday")
  expect io.read_text("monday/answer") == "{grade.quality}"
  grade.quality
}

test "the answer is the best that was ever offered" (qualities: List<Quality>) {
  for at, quality in qualities {
    best = qualities[..at + 1].max()
    expect offer(quality) == best and standing() == best
  }
}

test "a power cut leaves the old answer or the new one, and a worse one can't follow it" {
  _ = offer(40)
  Disk.power_loss_after = each(0..20)
  is_done = (offer(100) == 100) catch _ { false }
  Disk.restart(each(0..8))

  survivor = standing()
  expect survivor == 100 or (survivor == 40 and not is_done)
  _ = offer(70)
  expect standing() == if survivor == 100 { 100 } else { 70 }
}

test "a second run is kept out until the first has ended" {
  first = Shift.open("monday")
  expect offer(40) fails e and "{e}".contains("another run")
  _ = take first
  expect offer(40) == 40
}

test "an answer that someone wrote by hand is left alone" {
  io.make_folders("monday")
  io.save("monday/answer", "by hand")
  expect offer(100) fails e and "{e}".contains("unknown quality")
  expect io.read_text("monday/answer") == "by hand"
}

test "removing the answer or its file starts the shift afresh" {
  _ = offer(100)
  io.remove("monday/{each("answer", "checked.mode.100")}")
  expect offer(40) == 40 and standing() == 40
}
