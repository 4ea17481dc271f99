fn go(steps: Size, wrong_notes: Int, hints: Int) -> Score {
  Score { steps, shortest: 19, wrong_notes, hints }
}

test "a score has no commas in its numbers, and 1 takes the singular" {
  expect go(21, 0, 1).summary() == "21 steps (Maud 19), 0 wrong notes, 1 hint"
  expect go(1, 1, 0).summary() == "1 step (Maud 19), 1 wrong note, 0 hints"
  expect go(1000019, 2000, 3000).summary()
    == "1000019 steps (Maud 19), 2000 wrong notes, 3000 hints"
}

test "a gold star takes Maud's number of steps, with no wrong note and no hint" {
  expect go(19, 0, 0).summary() == "19 steps (Maud 19), 0 wrong notes, 0 hints, gold star"
  expect not each(go(20, 0, 0), go(19, 1, 0), go(19, 0, 1), go(17, 1, 0)).summary().contains("gold")
}

test "the best go has the fewest wrong notes, then hints, then steps, whichever came first" {
  ranked = [go(19, 0, 0), go(99, 0, 0), go(19, 0, 1), go(99, 0, 9), go(17, 1, 0), go(17, 2, 0)]
  (first, second) = (each(0..6), each(0..6))
  var bests = Bests()
  bests.record(42, :monday, ranked[first])
  bests.record(42, :monday, ranked[second])
  expect bests.scores.values() == [ranked[min(first, second)]]
}

test "bests are listed by week and then day" {
  var bests = Bests()
  expect bests.listing() == ["Nothing in the book yet."]

  bests.record(100, :monday, go(21, 0, 0))
  bests.record(42, :friday, go(22, 1, 0))
  bests.record(42, :wednesday, go(19, 0, 0))
  bests.record(7, :thursday, go(23, 0, 2))
  expect bests.listing().join("\n") == """
    Week 7 Thursday: 23 steps (Maud 19), 0 wrong notes, 2 hints
    Week 42 Wednesday: 19 steps (Maud 19), 0 wrong notes, 0 hints, gold star
    Week 42 Friday: 22 steps (Maud 19), 1 wrong note, 0 hints
    Week 100 Monday: 21 steps (Maud 19), 0 wrong notes, 0 hints
    """
}
