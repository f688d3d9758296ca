// Saves a class set in a folder of its own.
import io
import ./handouts { File }

// On a disk with no locks, a half-saved file that was left behind seems to be in use forever.
const max_wait = 5s

fn is_hidden(name: Str) -> Bool { name.starts_with(".") }

// Makes the folder if it's missing, and fails with no change if it's a file or holds anything that
// isn't hidden. If two runs both find it empty, only one of them gets past the first file.
pub fn save_all(folder: Path, files: [File]) {
  claim before io.save_new(_, _, _) {
    any io.list_names(_) returned names {
      every name in names { name.starts_with(".") }
    }
  }

  claim if succeeds {
    io.save_new.calls.size == files.size and io.save_new never failed
  }

  io.make_folders(folder)
  if not io.list_names(folder).all(name => is_hidden(name)) { fail io.error(folder, :not_empty) }

  for file in files { io.save_new("{folder}/{file.name}", file.contents, max_wait) }
}
