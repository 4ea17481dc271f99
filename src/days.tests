import ./house { Tile }

test "each day's piece is longer than the last" {
  for index in 1..Day.all.size {
    expect Day.all[index].piece().note_count() > Day.all[index - 1].piece().note_count()
  }
}

test "the friends call every 7 steps, or every 9 from Thursday" {
  expect Day.all.map(day => day.untuned_house().call_interval) == [7, 7, 7, 9, 9]
}

fn is_drawn_as(tile: Tile, symbol: Char) -> Bool {
  match tile {
    :wall => symbol == '#'
    :keys => symbol == 'P'
    :way_out => symbol == '>'
    :board(_) => symbol is '.' | ',' | ':' | ';' | '_'
    :loose(_) => symbol == 'o'
    :rug => symbol is '~' | '&'
    :wardrobe(number, _) => symbol == number
  }
}

test "a house has just what its plan shows" {
  day = each(Day.all)
  house = day.untuned_house()
  lines = day.plan.lines()
  expect house.rows.map(tiles => tiles.size) == lines.map(line => line.size)
  expect house.stool == Spot { column: 1, row: 2 }
  for spot in house.spots() {
    symbol = lines[spot.row].char_list()[spot.column]
    expect is_drawn_as(house.tile(spot), symbol) and (house.cat == spot) == (symbol == '&')
    if house.tile(spot) is :wardrobe(number, twin) {
      expect twin != spot and house.tile(twin) == :wardrobe(number: number, twin: spot)
    }
  }
}
