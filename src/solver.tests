import ./music { Piece }

fn solved(house: House, style: Style = :any_way) -> Text? {
  way_out(house, walk.start(house), style).map(moves => moves.map(move => move.spelling()).join(""))
}

expect solved(House("P\nACDE>", Piece("CDE"), 9)) == "eeee"

test "a corner that needs the bar again can't be played straight through" {
  house = House("P\nACD#\n##CDE>", Piece("CDE"), 99)
  expect solved(house) == "eeseee"
  expect solved(house, :straight_through) is none
}

test "it asks to go back when the bar's first note is also the next" {
  expect solved(House("P\nACDCDCE>", Piece("CDCE"), 99)) == "eereeeee"
}

test "it marks time until a call covers a bad board" {
  expect solved(House("P\nACDA>", Piece("CDE"), 5)) == "eeweee"
}

expect solved(House("P\nACDAA>", Piece("CDE"), 5)) is none

test "the check refuses a wrong note, a bump, stopping short and going on outside" {
  house = House("P\nACD>\nGCD#", Piece("CDE"), 9)

  refused: List<List<Direction>> = [
    [:south, :east, :east, :north, :east],
    [:north, :east, :east, :east],
    [:east, :east],
    [:east, :east, :east, :west],
    [],
  ]
  expect is_accepted(house, [:east, :east, :east])
  for route in refused { expect not is_accepted(house, route) }
}

fn is_accepted(house: House, route: [Direction]) -> Bool {
  escapes_quietly(house, walk.start(house), route.map(direction => Move { direction }))
}

// Tries every sequence of moves, with no memory of where it has been.
fn can_escape_within(house: House, state: State, steps: Int) -> Bool {
  steps > 0 and Direction.all.any(direction => Intent.all.any(intent => {
    taken = walk.step(house, state, Move { direction, intent }) else return false
    match taken.outcome {
      :outside => true
      :wrong => false
      else => can_escape_within(house, taken.state, steps - 1)
    }
  }))
}

type Board = c | d | e

test "no shorter way is missed" (boards: [Board; 8]) {
  letters = boards.map(board => board.name.upper_ascii()).join("")
  house = House("P\n{letters[..4]}#\n{letters[4..]}>", Piece("CDC ED"), 4)
  from = walk.start(house)
  match way_out(house, from) {
    some(moves) => expect not can_escape_within(house, from, min(moves.size - 1, 7))
    none => expect not can_escape_within(house, from, 7)
  }
}
