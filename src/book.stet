// What a practice book holds.
import ./builder { Week }
import ./days { Day }
import ./diary { Mark }
import ./remarks { Household }
import ./score { Bests }
import ./walk { Move }

pub data Book {
  bests: Bests,
  bookmark: Bookmark?,  // This is none unless a week is unfinished.
}

pub fn Book.new() -> Book { Book { bests: Bests(), bookmark: none } }

// The pupil's place in an unfinished week. The house is built again from the week and the day, and
// the moves are walked again, so a long walk takes little room.
pub data Bookmark {
  week: Week,
  day: Day,
  moves: List<Move>,
  wrong_notes: Int,  // Those since Mother last came in.
  wrong_notes_today: Int,
  hints_today: Int,
  rooms_seen: Set<Int>,
  marks: List<Mark>,
  household: Household,
}
