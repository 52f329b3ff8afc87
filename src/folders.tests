// Reads and copies whole folders on a test's disk.
import io

// Each file's contents, by its path below the folder.
pub type Files = Map<Text, List<u8>>

pub fn files_in(folder: Path) -> Files {
  var files = Files()
  for name in io.list_names(folder) {
    path: Path = "{folder}/{name}"
    if io.stat(path)?.kind == :folder {
      for below, contents in files_in(path) { files["{name}/{below}"] = contents }
    } else {
      files[name] = io.read(path)
    }
  }

  files
}

// Overwrites files with the same names and leaves the others, as `cp` does. Nothing is synced.
pub fn copy_into(folder: Path, files: Files) {
  io.make_folders(folder)
  for name, contents in files { io.save("{folder}/{name}", contents, durable: false) }
}
