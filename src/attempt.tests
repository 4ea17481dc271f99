import ./music { Piece }

const east = Move { direction: :east }

test "the third wrong note brings Mother, however many right ones come between" {
  var pupil = Attempt(House("P\nAGCGCG", Piece("CD"), 9))
  for _ in 0..4 { _ = pupil.step(east) }
  expect pupil.mother_nearness == 2 and not pupil.is_caught()
  expect pupil.step(east) == :wrong
  expect pupil.is_caught()
}

test "undo takes back a step, with the call and the cat" {
  var pupil = Attempt(House("P\nAC&P", Piece("CD"), 9))
  _ = pupil.step(east)
  before = pupil
  expect pupil.step(east) == :shoved
  expect pupil.undo() and pupil == before
  expect pupil.undo() and not pupil.undo()
}

test "a wrong note can't be undone, or forgotten at the stool" {
  var pupil = Attempt(House("P\nACG", Piece("CD"), 9))
  for _ in 0..2 { _ = pupil.step(east) }
  expect not pupil.undo()
  pupil.return_to_stool()
  expect pupil.mother_nearness == 1 and pupil.state.spot == pupil.house.stool
}

test "a hint leads on, or back out of a dead end, or back to the stool" {
  var pupil = Attempt(House("P\nACDEFB\nC\nD\nE\nF\nG\n>", Piece("CD E F G"), 99))
  south = Move { direction: :south }
  expect pupil.hint() == :steps([south, south, south, south])

  for _ in 0..4 { _ = pupil.step(east) }
  expect pupil.is_cornered() and pupil.hint() == :stuck(:undo(4))

  expect pupil.step(east) == :wrong
  expect pupil.hint() == :stuck(:to(:stool))
}

test "moves are only retraced if they can be made, with no more wrong notes than Mother heard" {
  house = House("P\nACGGG", Piece("CD"), 9)
  expect Attempt.retrace(house, [east, east], each(1, 2)) is not none
  expect Attempt.retrace(house, [east, east], each(-1, 0, 3)) is none
  expect Attempt.retrace(house, [east; 4], 2) is none
  expect Attempt.retrace(house, [Move { direction: :north }], 0) is none
}
