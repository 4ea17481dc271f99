import file_changes
import system { FakeDisk }
import ./score { Score }

with Fs, Disk, FileInfo, FileControl = FakeDisk.new()

fn book_with(steps: Size) -> Book {
  var kept = Book()
  kept.bests.record(42, :monday, Score { steps, shortest: 19, wrong_notes: 0, hints: 0 })
  kept
}

fn folder_contents() -> List<(Text, List<u8>)> {
  io.list_names(".").map(name => (name, io.read("./{name}")))
}

fn open_file(path: Path) -> BookFile { open(path).0 }

fn read_once(path: Path) -> Book { open(path).1 }

fn save_once(path: Path, kept: Book) {
  var file = open_file(path)
  file.save(kept)
}

type AtFirst = missing | empty | used

fn prepare(at_first: AtFirst) {
  match at_first {
    :missing => {}
    :empty => io.save("mine", "")
    :used => save_once("mine", book_with(21))
  }
}

// What another program may do to the book's file.
type Meddling =
  | overwrite(List<u8>)
  | copy_book(steps: u8)
  | flip_bit(at: u8)
  | cut(at: u8)
  | empty
  | append(u8)
  | move_over(List<u8>)
  | remove

// A change in place keeps the file's date, so only its bytes can give it away.
fn meddle(meddling: Meddling) {
  was = io.stat("mine") else panic("there's no file")
  var contents = io.read("mine")
  match meddling {
    :overwrite(other) => contents = other
    :copy_book(steps) => contents = book_with(steps).encode()
    :flip_bit(at) => if was.size > 0 { contents[at % was.size] ^= 1 }
    :cut(at) => contents.truncate(at % (was.size + 1))
    :empty => contents.clear()
    :append(byte) => contents.push(byte)
    :move_over(other) => return io.save("mine", other)
    :remove => return io.remove("mine")
  }

  file_changes.create("mine").add(contents)
  file_details.set_times("mine", was.modified, was.modified)
}

test "a missing or empty file is a new book, and what's saved there is read next time" {
  if each(false, true) { Fs.files["mine"] = [] }
  expect read_once("mine") == Book()
  save_once("mine", book_with(21))
  expect read_once("mine") == book_with(21) and io.list_names(".") == ["mine"]
}

test "any other file is refused" {
  Fs.files["mine"] = each(concat(["\n"]), concat(["Dear diary,".repeat(9)]), concat([book.title]))
  expect open("mine") fails Refusal.not_a_book
}

test "a book is in use under every name, before and after a save, until it's dropped" {
  file_details.make_symlink("mine", "link")
  var file = open_file(each("mine", "link"))
  for steps in 20..23 {
    expect open("mine") fails Refusal.in_use
    expect open("link") fails Refusal.in_use
    file.save(book_with(steps))
  }

  _ = take file
  expect read_once("mine") == book_with(22)
  expect read_once("link") == book_with(22)
}

test "a save that fails leaves the file as it was, even if it was missing or empty" {
  if each(none, some(List<u8>()), some(book_with(21).encode())) is some(contents) {
    Fs.files["mine"] = contents
  }

  before = folder_contents()
  var file = open_file("mine")
  if each(false, true) { Fs.free_bytes = 9 } else { Fs.failing_syncs = 1 }
  expect file.save(book_with(19)) fails io.Error { .. }
  expect folder_contents() == before
}

test "a save succeeds exactly when the file has changed, wherever the disk fails" {
  if each(false, true) { save_once("mine", book_with(21)) }
  before = folder_contents()
  var file = open_file("mine")
  Fs.failing_changes = [each(0..8)]
  file.save(book_with(19)) catch _ {
    expect folder_contents() == before
    return
  }

  expect folder_contents() == [("mine", book_with(19).encode())]
}

test "a disk that stops syncing just after the rename fails the save, and leaves a whole book" {
  save_once("mine", book_with(21))
  var file = open_file("mine")
  Fs.syncs_before_failure = 1
  expect file.save(book_with(19)) fails io.Error { .. }
  expect folder_contents() == [("mine", book_with(19).encode())]
}

test "a power cut leaves the old book or the new one, and the new one once it's saved" {
  save_once("mine", book_with(21))
  cut_after = each(0..9)
  Disk.power_loss_after = cut_after
  save_once("mine", book_with(19)) catch _ {}
  Disk.restart(each(0..10))
  found = read_once("mine")
  expect found == book_with(19) or (found == book_with(21) and cut_after < 8)
}

test "a file that takes the book's place isn't written over" {
  var file = open_file("mine")
  if each(false, true) { file.save(Book()) }
  io.save("mine", "Dear diary")
  expect file.save(Book()) fails io.Error { reason: :changed, .. }
  expect io.read_text("mine") == "Dear diary" and io.list_names(".") == ["mine"]
}

test "a save goes ahead exactly when the file is as this game left it" (
  at_first: AtFirst,
  has_saved: Bool,
  meddling: Meddling,
) {
  prepare(at_first)
  var file = open_file("mine")
  if has_saved { file.save(book_with(20)) }
  left = folder_contents()
  meddle(meddling)
  found = folder_contents()
  if found == left and meddling is not :move_over(_) {
    file.save(book_with(19))
    expect folder_contents() == [("mine", book_with(19).encode())]
  } else {
    expect file.save(book_with(19)) fails io.Error { reason: :changed, .. }
    expect folder_contents() == found
  }
}

test "a start that fails leaves the folder as it was, whichever call on the disk fails" {
  prepare(each(AtFirst.all))
  before = folder_contents()
  call = each(0..=40)
  Fs.failing_calls = [call]
  var expected: List<(Text, List<u8>)> = [("mine", book_with(19).encode())]
  save_once("mine", book_with(19)) catch io.Error(_) { expected = before }
  if call == 40 { expect not Fs.failing_calls.is_empty() }  // So no call was left out.
  Fs.failing_calls = []

  // If making a draft fails halfway, the game has no handle to remove it by. The next save does.
  var found = folder_contents()
  found.retain(((name, contents)) => not (name.ends_with(".saving~") and contents.is_empty()))
  expect found == expected
  save_once("mine", book_with(20))
  expect io.list_names(".") == ["mine"]
}

test "a disk with no locks is left as it was, without even a draft" {
  prepare(each(AtFirst.all))
  before = folder_contents()
  Fs.has_flock = false
  expect open("mine") fails io.Error { reason: :unsupported, .. }
  expect folder_contents() == before
}

test "a start that fails leaves alone a book that another game has open, even an empty one" {
  prepare(each(AtFirst.all))
  var other = open_file("mine")
  Fs.failing_calls = [each(0..10)]
  expect open("mine") fails _
  Fs.failing_calls = []
  other.save(book_with(19))
  expect folder_contents() == [("mine", book_with(19).encode())]
}

test "a missing book is made on a disk that has only plain renames, with or without links" {
  Fs.supports_new_renames = false
  Fs.supports_links = each(false, true)
  var file = open_file("mine")
  expect open("mine") fails Refusal.in_use
  file.save(book_with(19))
  expect folder_contents() == [("mine", book_with(19).encode())]
}

test "a save waits for the draft of a rival that found the book missing" {
  var file = open_file("mine")
  Disk.draft.answer_next(:failed(:busy))
  file.save(book_with(19))
  expect folder_contents() == [("mine", book_with(19).encode())]
}

test "a start waits five seconds for a rival's draft, and then says that the book is in use" {
  for _ in 0..100 { Disk.draft.answer_next(:failed(:busy)) }
  started = Clock.monotonic()
  expect open("mine") fails Refusal.in_use
  expect Clock.monotonic() - started == 5s and folder_contents().is_empty()
}

test "a name that ends in a slash makes no file" {
  expect save_once("mine/", Book()) fails io.Error { .. }
  expect folder_contents().is_empty()
}
