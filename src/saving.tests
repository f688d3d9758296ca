import system { FakeDisk }
import ./half_saved { half_saved_name }

with Fs, Disk, FileInfo, FileControl = FakeDisk.new()

const pages: List<File> = [
  File { name: "a.svg", contents: "one" },
  File { name: "b.svg", contents: "two" },
]

test "files go in a folder that's missing or empty" {
  if each(false, true) { io.make_folders("school/class") }
  save_all("school/class", pages)
  expect io.list_names("school/class") == ["a.svg", "b.svg"]
  expect io.read_text("school/class/b.svg") == "two"
}

test "a folder that holds anything visible, or a file, is named and left alone" {
  Fs.files[each("class", "class/b.svg", "class/old/a.svg")] = [7]
  before = copy Fs.files
  expect save_all("class", pages) fails io.Error { path: "class", .. }
  expect Fs.files == before
}

// `other_save` looks like another program's half-saved file. Its digits are made up.
table Belonging | path: Str                         | is_visible: Bool {
  settings      | ".DS_Store"                       | false
  dots          | "..."                             | false
  hidden_page   | ".a.svg"                          | false
  backup        | ".a.svg.saving~"                  | false
  other_save    | ".c.txt.0123456789abcdef.saving~" | false
  hidden_folder | ".old/a.svg"                      | false
  page          | "b.svg"                           | true
  spaced        | " .txt"                           | true
  folder        | "old/.DS_Store"                   | true
}

test "a folder is refused just if it shows something, and keeps all it has" (held: [Belonging]) {
  for item in held { Fs.files["class/{item.path}"] = [7] }
  var expected = copy Fs.files
  if held.any(item => item.is_visible) {
    expect save_all("class", pages) fails io.Error { path: "class", reason: :not_empty, .. }
  } else {
    save_all("class", pages)
    for page in pages { expected["class/{page.name}"] = copy page.contents.bytes }
  }

  expect Fs.files == expected
}

test "wherever a save stops, deleting the pages that it left is enough to try again" {
  Disk.power_loss_after = each(0..14)
  save_all("class", pages) catch _ {}
  Disk.restart(each(0..10))
  for page in pages { io.remove("class/{page.name}") }

  save_all("class", pages)
  expect io.read_text("class/a.svg") == "one" and io.read_text("class/b.svg") == "two"
}

test "a save doesn't wait forever for a half-saved file that seems to be in use" {
  io.make_folders("class")
  held = io.open_to_write("class/{half_saved_name("puzzles.html")}")
  expect Disk.lock(held.handle, 1 << 62, 2, :exclusive) == :done  // A save locks these two bytes.

  page = File { name: "puzzles.html", contents: "one" }
  expect save_all("class", [page]) fails io.Error { reason: :busy, .. }
  held.close()
}
