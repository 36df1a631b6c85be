// Keeps the results book's file, for one night at a time.
//
// An append that's cut short could turn 25-12 into 25-1, which is still a good line. So lines are
// added by writing a whole new file, which takes the old one's place in one step.
import io
import system
import unix

// `file` is locked until it's dropped, or the program ends in any way. `contents` are all that has
// been read and added, whatever others have since done to it.
pub type BookFile { given: Path, path: Path, file: io.File, pub readonly contents: List<u8> }

// Creates the file if it's missing. Fails with `busy` if another night has it.
pub fn BookFile.open(given: Path) -> BookFile {
  path = behind_links(given)
  file = io.open_to_write(path)
  if file.stat().kind is not :file { fail file.error(:not_file) }
  file.lock(0s)

  // The lock may only be free because another night has just replaced this file.
  if not is_at(path, file) { fail file.error(:busy) }
  contents = file.read_all()
  BookFile { given, path, file, contents }
}

// A link has to stay one, or a night that used the book's other name wouldn't be kept out.
fn behind_links(path: Path) -> Path {
  match Disk.save_target(path) {
    :same => path
    :other(target) => system.any_path(target)
  }
}

fn is_at(path: Path, file: io.File) -> Bool {
  io.stat(path) is some(named) and named.is_same_file(file.stat())
}

// Returns what the next night would find, so this goes by the name that was given, even if that was
// a link.
pub fn BookFile.read_afresh(self) -> List<u8> {
  // Reading a pipe or a device might never end.
  if io.stat(@given) is some(named) and named.kind is not :file | :folder {
    fail io.error(@given, :not_file)
  }

  io.read(@given)
}

// The lines are durable when this returns. If it fails, the book has all of them or none.
pub fn BookFile.add(edit self, lines: [Text]) {
  var contents = copy @contents
  for line in lines {
    if not contents.is_empty() and not contents.ends_with("\n") { contents.push('\n') }
    contents.extend("{line}\n")
  }

  @replace_with(contents)
  @contents = contents
}

// This is `io.save`, except that the new file is locked before it has the book's name. Otherwise a
// second night could begin in between.
fn BookFile.replace_with(edit self, contents: [u8]) {
  // The new file is locked, whole and on the disk before it has the name, and then so is the name.
  claim before Disk.publish(_, _, _) {
    io.File.lock returned _
      and (last io.File.add(_, added) returned _ and added == contents)
      and after io.File.add returned _ { io.File.sync returned _ }
  }

  claim if succeeds {
    Disk.publish returned :done and after Disk.publish returned _ { io.sync_parent returned _ }
  }

  name = @path.name() else fail @file.error(:not_file)
  folder = match FileInfo.open_parent(@path, :manage) {
    :ok(handle) => handle
    :failed(reason) => fail @file.error(reason)
  }

  draft = match Disk.draft(folder, name.bytes, :writable, none) {
    :ok(handle) => io.File.of(handle, @file.name)
    :failed(reason) => fail @file.error(reason)
  }

  @publish(draft, contents) catch e {
    _ = Disk.unlink(draft.handle)
    fail e
  }

  @file = draft
  io.sync_parent(@path)
}

fn BookFile.publish(self, draft: io.File, contents: [u8]) {
  draft.lock(0s)
  draft.add(contents)
  draft.sync()

  // Someone else's edit mustn't be lost, and tonight's lines may not fit with it.
  if not is_at(@path, @file) or @file.read_all() != @contents { fail @file.error(:changed) }
  match Disk.publish(draft.handle, even_if_canceled: true, stays_open: true) {
    :done => {}
    :failed(reason) => fail draft.error(reason)
    :timed_out | :canceled | :malformed => fail draft.error(:other)
  }
}
