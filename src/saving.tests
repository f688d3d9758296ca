import system { FakeDisk }

with Fs, Disk, FileInfo, FileControl = FakeDisk.new()

const pages: List<File> = [
  File { name: "a.svg", contents: "one" },
  File { name: "b.svg", contents: "two" },
]

test "files go in a folder that's missing or empty" {
  if each(false, true) { io.make_folders("school/class") }
  save_all("school/class", pages)
  expect io.list_names("school/class") == ["a.svg", "b.svg"]
  expect io.read_text("school/class/b.svg") == "two"
}

test "a folder that holds anything, or a file, is named and left alone" {
  Fs.files[each("class", "class/b.svg", "class/.hidden", "class/old/a.svg")] = [7]
  before = copy Fs.files
  expect save_all("class", pages) fails io.Error { path: "class", .. }
  expect Fs.files == before
}
