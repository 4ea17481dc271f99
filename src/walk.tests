// Walks a route such as "ees" from the stool, and returns each step that was taken.
fn steps_along(house: House, route: Str) -> List<Step> {
  var state = start(house), steps = List<Step>()
  for letter in route.chars {
    direction =
      Direction.all.first_where(each => each.letter == "{letter}") else panic("no such way")
    taken = step(house, state, Move { direction }) else continue
    state = taken.state
    steps.push(taken)
  }

  steps
}

fn outcomes(house: House, route: Str) -> Text {
  steps_along(house, route).map(taken => taken.outcome.name).join(" ")
}

test "walking the tune leads outside" {
  expect outcomes(House("P\nACDE>", Piece("CDE"), 9), "eeee") == "in_tune in_tune in_tune outside"
}

test "walls, the piano and the edge of the drawing are in the way" {
  expect outcomes(House("P\nA#", Piece("CDE"), 9), "nesw") == ""
}

test "going back to the start of the bar turns a corner" {
  house = House("P\nACD#\n##CDE", Piece("CDE"), 9)
  expect outcomes(house, "eesee") == "in_tune in_tune again in_tune in_tune"
}

test "after a wrong note the tune starts from the top, and the pupil stays put" {
  house = House("P\nACDEGFC", Piece("CD EF"), 9)
  expect outcomes(house, "eeeeee") == "in_tune in_tune in_tune wrong wrong in_tune"
}

test "every third step is drowned out, and the tune waits" {
  house = House("P\nACDAEFGBB", Piece("CDEF"), 3)
  expect outcomes(house, "eeeeeee") == "in_tune in_tune drowned in_tune in_tune drowned wrong"
}

test "a wrong note doesn't put the friends off their timing" {
  expect outcomes(House("P\nAAAAAAA", Piece("CD"), 3), "eeeeee")
    == "wrong wrong drowned wrong wrong drowned"
}

test "a rug's silence is as bad as a wrong note, unless a call covers it" {
  expect outcomes(House("P\nAC~D", Piece("CD"), 9), "ee") == "in_tune wrong"
  expect outcomes(House("P\nAC~D", Piece("CD"), 2), "eee") == "in_tune drowned in_tune"
}

test "the cat buys five steps of anything, and then the tune goes on" {
  house = House("P\nAC&P\n##~~G~~DG", Piece("CDE"), 99)
  expect outcomes(house, "eeseeeeee")
    == "in_tune shoved modern modern modern modern modern in_tune wrong"
}

test "the cat won't move unless there are keys behind it" {
  expect outcomes(House("P\nA&C\n#P", Piece("CDE"), 99), "e") == ""
}

test "a call during the spell doesn't make it longer" {
  house = House("P\nA&P\n#~~~~~~", Piece("CDE"), 4)
  expect outcomes(house, "eseeeee") == "shoved modern modern drowned modern modern wrong"
}

test "a loose board plays its note twice" {
  expect outcomes(House("P\nAcgA", Piece("CCGG A"), 9), "eee") == "in_tune in_tune in_tune"
  expect outcomes(House("P\nACd", Piece("CDE"), 9), "ee") == "in_tune wrong"
}

test "a loose board's second note can be a second try at the bar" {
  expect outcomes(House("P\nAcD", Piece("CDE"), 9), "ee") == "again in_tune"
}

test "a second try is one even if it ends where playing on would have" {
  expect outcomes(House("P\nACc", Piece("CD"), 9), "ee") == "in_tune again"
}

test "a wardrobe leads out of its twin in one step, and back again" {
  house = House("P\nAC1\n1DE", Piece("CDE"), 9)
  expect steps_along(house, "eew").map(taken => (taken.state.spot.column, taken.state.spot.row))
    == [(1, 1), (1, 2), (1, 1)]
  expect outcomes(house, "eew") == "in_tune in_tune again"
}

test "a wardrobe is in the way if its twin has a wall beyond it" {
  expect outcomes(House("P\nA1\n#1#", Piece("CDE"), 9), "e") == ""
}
