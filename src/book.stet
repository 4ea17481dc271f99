// What a practice book holds, and how it's written as bytes.
import bytes { Bytes }
import crc
import ./builder { Week }
import ./days { Day }
import ./diary { FinishedDay }
import ./remarks { Household }
import ./score { Bests }
import ./walk { Move }

pub data Book {
  bests: Bests,
  bookmark: Bookmark?,  // This is none unless a week is unfinished.
}

pub Book is Bytes { is_saved = true }

pub fn Book.new() -> Book { Book { bests: Bests(), bookmark: none } }

// The pupil's place in an unfinished week. The house is built again from the week and the day, and
// the moves are walked again, so a long walk takes little room.
pub data Bookmark {
  week: Week,
  day: Day,
  moves: List<Move>,
  mother_nearness: Int,
  wrong_notes_today: Int,
  hints_today: Int,
  rooms_seen: Set<Int>,
  finished_days: List<FinishedDay>,
  household: Household,
  chalk_mark: List<Move>? = none,
}

// Players' books already have these fields, under the names in quotes.
pub Bookmark is Bytes {
  mother_nearness as "wrong_notes"
  finished_days as "marks"
}

// Whether these options may be given while this week is unfinished.
pub fn Bookmark.agrees_with(self, week: Week?, day: Day?) -> Bool {
  first_day = @finished_days.first()?.day else @day
  (week is none or week == @week) and (day is none or day == first_day or day == @day)
}

// A book's file has this line, then a checksum of the rest, and then the Book.
pub const title = "The Floorboards Know the Tune: practice book\n"

pub fn Book.encode(self) -> List<u8> {
  claim Book.decode(result) == self

  body = bytes.encode(self)
  concat([title, crc.crc32(0, body).be_bytes(), body])
}

// Returns none if these bytes are something else, or are cut short or damaged.
pub fn Book.decode(saved: [u8]) -> Book? {
  rest = try saved.strip_prefix(title)
  checksum = try rest.be32(0)
  body = rest[4..]
  if checksum == crc.crc32(0, body) { bytes.try_decode<Book>(body) } else { none }
}
