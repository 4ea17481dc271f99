test "a house has a quiet way out, which is long and needs a bar tried again" {
  house = build(each(1, 2, 3, last_week), each(Day.all))
  from = walk.start(house)
  moves = solver.way_out(house, from) else panic("there's no way out")
  expect moves.size >= house.piece.note_count()
  expect solver.way_out(house, from, :straight_through) is none
}

test "a way is too easy if it never goes back, or if it's shorter than the piece" {
  expect easy_way(House("P\nACDE>", Piece("CDE"), 99)) is not none
  expect easy_way(House("P\nACDCD>", Piece("CDEFGA"), 99)) is not none
  expect easy_way(House("P\nACDCD>", Piece("CDEFG"), 99)) is none
}

test "a week always gets the same house, and another week gets another" {
  day = each(Day.all)
  expect build(7, day) == build(7, day)
  expect build(7, day) != build(8, day)
}
