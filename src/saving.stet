// Replaces a file whole, or leaves it as it was.
import io

// Unlike `io.save`, this refuses a terminal or a pipe, which can't be written whole or not at all.
fn write_whole(path: Path, bytes: [u8]) { io.save_with(path, add => add(bytes)) }

// A file that may be written but not read can still be replaced, though it can't be put back.
fn open_existing(path: Path) -> io.File? {
  if io.stat(path)?.kind != :file { return none }

  io.open(path) catch io.Error { reason: :missing | :denied, .. } { return none }
}

// A save's last step, which syncs the folder, can fail when the file has already been replaced.
fn put_back(previous: io.File, path: Path, saved: [u8]) {
  if io.read(path) != saved { return }

  bytes = previous.read_all()
  if bytes != saved { write_whole(path, bytes) }
}

pub fn save(path: Path, bytes: [u8]) {
  previous = open_existing(path)
  write_whole(path, bytes) catch e {
    if previous is some(file) { put_back(file, path, bytes) }
    fail e
  }
}
