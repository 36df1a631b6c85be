import file_details
import system { FakeDisk }

with Fs, Disk, FileInfo, FileControl = FakeDisk.new()

test "lines are added after what's there, which stays as it is" {
  (before, kept) =
    each<(Text?, Text)>((none, ""), ("# a\r\n", "# a\r\n"), ("# a", "# a\n"), ("# a\r", "# a\r\n"))

  if before is some(text) { io.save("book", text) }
  var book = BookFile.open("book")
  book.add([])
  expect io.read_text("book") == (before else "")
  book.add(["one", "two"])
  book.add(["three"])
  expect io.read_text("book") == "{kept}one\ntwo\nthree\n" and io.list_names(".") == ["book"]
}

test "the book is held by any of its names, until it's dropped" {
  file_details.make_symlink("book", "link")
  var book = BookFile.open("link")
  for line in ["one", "two"] {
    expect BookFile.open("book") fails io.Error { reason: :busy, .. }
    expect BookFile.open("link") fails io.Error { reason: :busy, .. }
    book.add([line])
  }

  _ = take book
  expect BookFile.open("book").contents == "one\ntwo\n".bytes
}

test "a write that fails leaves the book as it was, and nothing beside it" {
  var book = BookFile.open("book")
  book.add(["one"])
  Fs.free_bytes = 6
  expect book.add(["two"]) fails io.Error { reason: :full, .. }
  expect io.read_text("book") == "one\n" and io.list_names(".") == ["book"]
}

// `Fs.files` also has those that have lost their names.
fn files_here() -> List<(Text, Text)> {
  io.list_names(".").map(name => (name, io.read_text("./{name}")))
}

test "someone else's change isn't written over" {
  var book = BookFile.open("book")
  book.add(["one"])
  match each(0..3) {
    0 => io.open_to_write("book").write_at(0, "two")
    1 => io.save("book", "two\n")
    else => io.remove("book")
  }

  edited = files_here()
  expect book.add(["three"]) fails io.Error { reason: :changed, .. }
  expect files_here() == edited
}

test "a power cut at any step leaves whole lines, and all that were added" {
  io.save("book", "one")
  Disk.power_loss_after = each(0..24)
  var added = 0
  {
    var book = BookFile.open("book")
    for line in ["two", "three"] {
      book.add([line])
      added += 1
    }
  } catch _ {}

  Disk.restart(each(0..10))
  versions: List<Text> = ["one", "one\ntwo\n", "one\ntwo\nthree\n"]
  expect versions[added..].has(BookFile.open("book").contents.utf8_lossy())
}

test "a book has to be a file" {
  io.make_folders("folder")
  expect BookFile.open("folder") fails io.Error { reason: :is_folder, .. }
  expect BookFile.open("/dev/null") fails io.Error { reason: :not_file, .. }
}
