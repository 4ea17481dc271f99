import ./music { Piece }

const east = Move { direction: :east }

test "the third wrong note brings Mother, however many right ones come between" {
  var attempt = Attempt(House("P\nAGCGCG", Piece("CD"), 9))
  for _ in 0..4 { _ = attempt.step(east) }
  expect attempt.mother_nearness == 2 and not attempt.is_caught()
  expect attempt.step(east) == :wrong
  expect attempt.is_caught()
}

test "undo takes back a step, with the call and the cat" {
  var attempt = Attempt(House("P\nAC&P", Piece("CD"), 9))
  _ = attempt.step(east)
  before = attempt
  expect attempt.step(east) == :shoved
  expect attempt.undo() and attempt == before
  expect attempt.undo() and not attempt.undo()
}

test "a wrong note can't be undone, or forgotten at the stool" {
  var attempt = Attempt(House("P\nACG", Piece("CD"), 9))
  for _ in 0..2 { _ = attempt.step(east) }
  expect not attempt.undo()
  attempt.return_to_stool()
  expect attempt.mother_nearness == 1 and attempt.state.spot == attempt.house.stool
}

test "a hint leads on, or back out of a dead end, or back to the stool" {
  var attempt = Attempt(House("P\nACDEFB\nC\nD\nE\nF\nG\n>", Piece("CD E F G"), 99))
  south = Move { direction: :south }
  expect attempt.hint() == :steps([south, south, south, south])

  for _ in 0..4 { _ = attempt.step(east) }
  expect attempt.is_cornered() and attempt.hint() == :undo(4)

  expect attempt.step(east) == :wrong
  expect attempt.hint() == :hopeless(:stool)
}

test "moves are only retraced if they can be made, with no more wrong notes than Mother heard" {
  house = House("P\nACGGG", Piece("CD"), 9)
  expect Attempt.retrace(house, [east, east], each(1, 2)) is not none
  expect Attempt.retrace(house, [east, east], each(-1, 0, 3)) is none
  expect Attempt.retrace(house, [east; 4], 2) is none
  expect Attempt.retrace(house, [Move { direction: :north }], 0) is none
}
