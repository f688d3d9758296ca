// Saves a class set in a folder of its own.
import io
import ./handouts { File }

// Makes the folder if it's missing, and fails with no change if it's a file or holds anything. If
// two runs both find it empty, only one of them gets past the first file.
pub fn save_all(folder: Path, files: [File]) {
  claim before io.save_new(_, _, _) {
    any io.list_names(_) returned names { names.is_empty() }
  }

  claim if succeeds {
    io.save_new.calls.size == files.size and io.save_new never failed
  }

  io.make_folders(folder)
  if not io.list_names(folder).is_empty() { fail io.error(folder, :not_empty) }

  for file in files { io.save_new("{folder}/{file.name}", file.contents) }
}
