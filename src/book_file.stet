// Keeps a practice book in its file, and keeps other games out of it.
//
// The lock is on the file itself, so it holds however the file is named, and ends when the game
// does. A save puts a whole new file in the old one's place, and locks it before it gets the name.
// A missing book is made in the same way, since only the game that has a file's lock can safely
// remove it again.
import clock { Timer }
import file_details
import io
import system { Disk, FsError, OpenFile, Overwrite }
import ./book { Book }

pub table Refusal | message: LogLine {
  not_a_book      | "that file is not a practice book, or is cut short or damaged"
  in_use          | "that practice book is in use by another game"
}

pub type BookFile {
  path: Path,
  locked: Locked,
  is_new: Bool,  // There was no file before this game, and nothing has been saved yet.
}

// A file that this game has locked, and what the game found or put in it.
type Locked { file: io.File, contents: List<u8> }

// The lock only keeps out other games, and a file's size and date needn't show a change.
fn Locked.is_untouched(self, path: Path) -> Bool {
  @file.read_exact(0, @contents.size) == @contents
    and @file.size() == @contents.size
    and leads_to(path, @file)
}

// Locks the file, and returns it with the book that it holds. A missing or empty file is a new
// book. No other call here fails with a Refusal. Whether a bookmark's moves can be made is a matter
// for the game's rules, and is left to `Game.resume`.
pub fn open(named: Path) -> (BookFile, Book) {
  path = file_details.resolve_link(named)
  found = io.stat(path)
  if found is some(stat) and stat.kind is not :file | :folder { fail io.error(path, :not_file) }
  if found is none and create_locked(path) is some(locked) {
    return (BookFile { path, locked, is_new: true }, Book())
  }

  file = lock_existing(path)
  (contents, kept) = read_book(file) else fail Refusal.not_a_book
  (BookFile { path, locked: Locked { file, contents }, is_new: false }, kept)
}

// Returns none if something else has just taken the name.
fn create_locked(path: Path) -> Locked? {
  // A draft would drop the slash, and make a file that this path doesn't lead to.
  if path.display().ends_with("/") { fail io.error(path, :invalid) }
  with_draft(path, [], :nothing, draft => publish(draft, path)) catch e {
    match e.reason {
      :exists => none
      :busy => fail Refusal.in_use
      else => fail e
    }
  }
}

fn lock_existing(path: Path) -> io.File {
  file = io.open_to_write(path, create: false)
  file.lock(wait: 0s) catch io.Error { reason: :busy, .. } { fail Refusal.in_use }

  // If the name has moved on since it was opened, another game has just saved.
  if not leads_to(path, file) { fail Refusal.in_use }
  file
}

// Returns the file's bytes and its book, or none if it's something else, or is cut short or
// damaged.
fn read_book(file: io.File) -> (List<u8>, Book)? {
  if file.size() == 0 { return ([], Book()) }

  // Some other file may be too large to read whole.
  if file.read_exact(0, book.title.size) != book.title.bytes { return none }
  contents = file.read_all()
  kept = try Book.decode(contents)
  (contents, kept)
}

fn leads_to(path: Path, file: io.File) -> Bool {
  io.stat(path) is some(stat) and stat.is_same_file(file.stat())
}

// If this fails, the file is as it was. Only a disk that fails at the last step, and again as that
// is taken back, leaves the new book there.
pub fn BookFile.save(edit self, book: Book) {
  @replace_durably(book.encode()) catch e {
    if @is_new and @locked.is_untouched(@path) { io.remove(@path, durable: false) }
    fail e
  }

  @is_new = false
}

fn BookFile.replace_durably(edit self, contents: [u8]) {
  saved = @locked.write_over(@path, contents)
  previous = replace(edit @locked, saved)
  io.sync_parent(@path) catch e {
    // The new book has its name, but a power cut could still lose it. So put the old one back.
    @locked = @locked.write_over(@path, previous.contents)
    fail e
  }
}

// Puts a new file in this one's place, and returns it.
fn Locked.write_over(self, path: Path, contents: [u8]) -> Locked {
  with_draft(path, contents, :writable, draft => {
    // Whatever has been put in the book's place isn't this game's to write over.
    if not @is_untouched(path) { fail io.error(path, :changed) }
    publish(draft, path)
  })
}

// Writes a locked draft beside `path`, for `finish` to publish, and removes it if anything fails.
// These are the steps of `io.save`, which would leave the new file unlocked for a moment.
fn with_draft(
  path: Path,
  contents: [u8],
  overwrite: Overwrite,
  finish: fn(io.File) fails io.Error,
) -> Locked {
  name = path.name() else fail io.error(path, :invalid)
  folder = match Disk.open_to_change(:path(path)) {
    :ok(opened) => opened
    :failed(reason) => fail io.error(path, reason)
  }

  handle = open_draft(folder, name.bytes, overwrite) catch reason { fail io.error(path, reason) }
  draft = io.File.of(handle, path.display())
  {
    draft.lock(wait: 0s)
    draft.add(contents)
    draft.sync()
    finish(draft)
  } catch e {
    _ = Disk.unlink(draft.handle)
    fail e
  }

  Locked { file: draft, contents }
}

// A game that found the book missing keeps out other drafts while it has one, so wait for that.
const wait_for_rival = 5s
const pause_between_tries = 50ms

fn open_draft(folder: OpenFile, name: [u8], overwrite: Overwrite) -> OpenFile {
  for _ in 0..wait_for_rival.ms() / pause_between_tries.ms() {
    match Disk.draft(folder, name, overwrite, none) {
      :ok(opened) => return opened
      :failed(:busy) => _ = Timer.sleep(pause_between_tries)
      :failed(reason) => fail reason
    }
  }

  fail FsError.busy
}

// Gives the draft the book's name.
fn publish(draft: io.File, path: Path) {
  outcome = Disk.publish(draft.handle, even_if_canceled: false, stays_open: true)
  reason: FsError = match outcome {
    :done => return
    :failed(reason) => reason
    :timed_out | :canceled | :malformed => :other
  }

  // A failing disk may have made the change all the same.
  if not leads_to(path, draft) { fail io.error(path, reason) }
}
