import ./music { Piece }

const east = Move { direction: :east }

test "the third wrong note brings Mother, however many right ones come between" {
  var attempt = Attempt(House("P\nAGCGCG", Piece("CD"), 9))
  for _ in 0..4 { _ = attempt.step(east) }
  expect attempt.wrong_notes == 2 and not attempt.is_caught()
  expect attempt.step(east) == :wrong
  expect attempt.is_caught()
}
