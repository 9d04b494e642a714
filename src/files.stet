// Finds and reads the files that the command line names.
import io

pub data Utf16 {}

// Returns the file itself, or each file below a folder, leaving out links and .git. With those come
// the failures of any folders that couldn't be read.
pub fn below(path: Path) -> (List<Path>, List<io.Error>) {
  var failures = List<io.Error>()
  entries = {
    if io.stat(path)?.kind != :folder { return ([path], []) }
    io.walk(
      path,
      enter: name => name != ".git" and not name.ends_with("/.git"),
      on_failure: (_, failure) => failures.push(failure),
    )
  } catch failure {
    return ([], [failure])
  }

  (entries.filter(entry => entry.stat.kind == :file).map(entry => entry.path), failures)
}

// Reads a file up to and including its first zero byte, so that a disk image in a folder costs
// nothing.
pub fn read_text_part(path: Path) -> List<u8> {
  var reader = io.reader(path)
  var text = reader.read_until(0) else []
  if reader.position() > text.size { text.push(0) }

  // UTF-16 is full of zero bytes, so its banners would be missed without a word.
  if text.first_items(2) is [0xFF, 0xFE] | [0xFE, 0xFF] { fail Utf16 {} }
  text
}

// Replaces a file in one step, unless someone has changed it since it was read.
pub fn replace(path: Path, as_read: [u8], contents: [u8]) {
  io.update(path, now => {
    if now != as_read { fail io.error(path, :changed) }
    copy contents
  })
}

// Returns what tells a file from others under any of its names, or none if it's missing.
pub fn identity(path: Path) -> (Int, Int)? { io.stat(path).map(stat => (stat.device, stat.inode)) }
