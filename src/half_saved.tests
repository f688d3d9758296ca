// Lets a test leave the hidden file that an interrupted save would.
import fnv

// `io.save_new` writes a file under this name, and then renames it. The digits are a hash of the
// file's own name, and they matter: with any others, a save takes it for one more hidden file.
pub fn half_saved_name(file_name: Str) -> Text {
  ".{file_name}.{fnv.hash_64(file_name).hex(16)}.saving~"
}

// test/run.sh has this name written out.
expect half_saved_name("puzzles.html") == ".puzzles.html.acff929e736ae5f9.saving~"
