import system { FakeDisk }

with Fs, Disk, FileInfo, FileControl = FakeDisk.new()

fn reading(name: Str) -> Reading { look("job", [name]).inputs[0].reading }

fn reading_of(bytes: [u8]) -> Reading { :holds(codec.hex(sha256.sha256(bytes))) }

test "every byte counts, wherever the chunks end" {
  size = each(0, 1, chunk_size - 1, chunk_size, chunk_size + 1, 3 * chunk_size)
  bytes = List.filled_by(size, at => u8(at % 251))
  Fs.files["job/farms"] = bytes
  expect reading("farms") == reading_of(bytes)
}

test "an input may be a link, or lie outside the job's folder" {
  Fs.files["orders/farms"] = copy "Ash".bytes
  io.make_folders("job")
  file_details.make_symlink("/here/orders/farms", "job/link")
  file_details.make_symlink("/here/orders", "job/linked")
  expect reading(each("../orders/farms", "/here/orders/farms", "link", "linked/farms"))
    == reading_of("Ash")
}

test "being missing is a content of its own" {
  Fs.files["job/file"] = []
  file_details.make_symlink("/here/nowhere", "job/link")
  expect reading(each("farms", "orders/farms", "file/farms", "link")) == :holds("missing")
  expect reading("file") != :holds("missing")
}

test "a folder, a pipe, a loop or a private file is refused by name" {
  io.make_folders("job/folder")
  file_details.make_pipe("job/pipe", 0o644)
  file_details.make_symlink("/here/job/loop", "job/loop")
  Fs.files["job/private"] = []
  Fs.denied = ["job/private"]
  name = each("folder", "pipe", "loop", "private")
  expect first_look("job", ["absent", name]) fails e and "{e}".contains("job/{name}")
}

// What an input held as each of two attempts began, or none if it couldn't be read.
fn are_alike(one: Text?, other: Text?) -> Bool {
  seen_as(one).finds_alike(seen_as(one).basis(), seen_as(other).basis())
}

fn seen_as(content: Text?) -> Look {
  reading: Reading = if content is some(held) { :holds(held) } else { :unreadable("denied") }
  Look {
    inputs: [Input { name: "roads", reading: :holds("B1234") }, Input { name: "farms", reading }],
  }
}

test are_alike {
  "Ash", "Ash" => true
  "Ash", "Elm" => false
  "Ash", none  => false
  none, none   => false
}
