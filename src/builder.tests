test "a house has a quiet way out, which is long and needs a bar tried again" {
  house = build(each(1, 2, 3, last_week), each(Day.all))
  from = walk.start(house)
  moves = solver.way_out(house, from) else panic("there's no way out")
  expect moves.size >= house.piece.note_count()
  expect solver.way_out(house, from, :straight_through) is none
}

test "a way is too easy if it never goes back, or if it's shorter than the piece" {
  expect easy_way(House("P\nACDE>", Piece("CDE"), 99)) is not none
  expect easy_way(House("P\nACDCD>", Piece("CDEFGA"), 99)) is not none
  expect easy_way(House("P\nACDCD>", Piece("CDEFG"), 99)) is none
}

test "a week always gets the same house, and another week gets another" {
  day = each(Day.all)
  expect build(7, day) == build(7, day)
  expect build(7, day) != build(8, day)
}

type Oddity = rug | cat | loose_board | wardrobe

fn oddity_at(house: House, spot: Spot) -> Oddity? {
  if house.cat == spot { return :cat }
  match house.tile(spot) {
    :rug => :rug
    :loose(_) => :loose_board
    :wardrobe(_, _) => :wardrobe
    :wall | :keys | :way_out | :board(_) => none
  }
}

test "each day's house has all of yesterday's oddities, and one more" {
  day = each(Day.all)
  house = build(1, day)
  found = Oddity.all.filter(oddity => house.spots().any(spot => oddity_at(house, spot) == oddity))
  expect found == Oddity.all[..Int(day)]
}

test "there's no quiet way out that avoids the day's new oddity" {
  oddity = each(Oddity.all)
  house = build(each(1, last_week), Day.all[Int(oddity) + 1])
  var walled_off = copy house
  for spot in house.spots() {
    if oddity_at(house, spot) == oddity { walled_off.rows[spot.row][spot.column] = :wall }
  }

  expect solver.way_out(walled_off, walk.start(walled_off)) is none
}
