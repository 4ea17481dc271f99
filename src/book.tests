import codec
import ./command
import ./game { Game }
import ./score { Score }
import ./week_42 { monday_way }

// A book with a best, a finished day, a wrong note, something to undo and a chalk mark.
fn used_book() -> Book {
  var game = Game(42, :monday, Bests())
  for line in [monday_way, "hint", "sn", "stool", "see", "chalk"] {
    _ = game.respond(command.parse(line))
  }

  game.book() else panic("there's no book")
}

test "a book reads back as it was written" {
  book = each(Book(), used_book())
  expect Book.decode(book.encode()) == book
}

// Returns the file that has these bytes after its title.
fn file_of(hex: Str) -> List<u8> {
  concat([title, codec.from_hex(hex.replace("\n", "")) else panic("that isn't hex")])
}

// Players have books like this one, so renaming a field mustn't change it.
const used_book_as_saved = """
  c4ca5aca82e2df1ff98a3407c3339b43b96f9e71f4a898acb2c55fe1e5f6a3020718a97ec05d23c0
  c6aac06f72c0c6aac06f72c0c6aa01182aa3020718a97ec05d23c0c6aac06f72c0c6aac06f72c0c6
  aa600101c0387ba102f4a8b2c500c0c35b81706766c0705601c0583701c04e850181f3dc6262182a
  c0c35b841827767c019df4a813001300
  """

test "a book is written and read as it has been since there was chalk" {
  expect used_book().encode() == file_of(used_book_as_saved)
  expect Book.decode(file_of(used_book_as_saved)) == used_book()
}

// What came after the title when the game, before it had chalk, saved the same lines as used_book.
const book_before_chalk = """
  c3635d8e82e2df1ff9893407c3339b439e71f4a898acb2c55fe1e5f6a3020718a97ec05d23c0c6aa
  c06f72c0c6aac06f72c0c6aa01182a600101c0387ba102f4a8b2c500c0c35b81706766c0705601c0
  583701c04e850181f3dc6262182ac0c35b841827767c019df4a813001300
  """

test "a book from before there was chalk opens as it was, with no chalk mark" {
  var expected = used_book()
  if edit expected.bookmark is some(bookmark) { bookmark.chalk_mark = none }
  expect Book.decode(file_of(book_before_chalk)) == expected
}

test "a book that's cut short anywhere, or has something after it, is refused" {
  saved = used_book().encode()
  for size in 0..saved.size { expect Book.decode(saved[..size]) is none }
  expect Book.decode(concat([saved, "\n"])) is none and Book.decode(saved + saved) is none
}

test "a book with any one byte changed is refused" {
  saved = used_book().encode()
  for at in 0..saved.size {
    var damaged = copy saved
    for flipped in 1..256 {
      damaged[at] = saved[at] ^ u8(flipped)
      expect Book.decode(damaged) is none
    }
  }
}

test "a book holds a best for each of the 4,995 houses" {
  var book = Book()
  for week in reverse 1..builder.last_week + 1 {
    for day in Day.all {
      book.bests.record(week, day, Score { steps: week, shortest: 19, wrong_notes: 0, hints: 0 })
    }
  }

  listing = Book.decode(book.encode())?.bests.listing() else panic("the book was refused")
  expect listing.size == 4995 and listing[4994].starts_with("Week 999 Friday: 999 steps")
}
