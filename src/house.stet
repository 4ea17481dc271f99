// What a house is made of. Nothing here changes during play.
import ./music { Note, Piece }

pub table Direction | letter: Str | across: Int | down: Int {
  north             | "n"         | 0           | -1
  east              | "e"         | 1           | 0
  south             | "s"         | 0           | 1
  west              | "w"         | -1          | 0
}

pub data Spot { column: Int, row: Int }

pub fn Spot.toward(self, direction: Direction) -> Spot {
  // North is up the screen, and east is to the right.
  claim match direction {
    :north => result.column == @column and result.row == @row - 1
    :east => result.column == @column + 1 and result.row == @row
    :south => result.column == @column and result.row == @row + 1
    :west => result.column == @column - 1 and result.row == @row
  }

  Spot { column: @column + direction.across, row: @row + direction.down }
}

pub type Tile =
  | wall
  | keys
  | way_out
  | board(Note)
  | loose(Note)  // It sounds twice: once going down, and once coming up.
  | rug
  | wardrobe(number: Char, twin: Spot)  // It leads through to its twin, and out the other side.

pub type CallInterval = Int where it >= 2

pub data House {
  rows: List<List<Tile>>,
  stool: Spot,
  cat: Spot?,  // Where the cat starts, which is always on a rug.
  piece: Piece,
  // The friends call on every step whose number is a multiple of this.
  call_interval: CallInterval,
}

// Reads one of the game's own drawings, which has a character for each tile. The pupil starts
// just south of the first piano.
pub fn House.new(drawing: Str, take piece: Piece, call_interval: CallInterval) -> House {
  var rows = List<List<Tile>>()
  for row, line in drawing.lines() {
    var tiles = List<Tile>()
    for column, symbol in line.char_list() {
      tiles.push(tile_drawn_as(symbol, drawing, Spot { column, row }))
    }

    rows.push(tiles)
  }

  piano = spots_drawn_as(drawing, 'P').first() else panic("every house has a piano")
  House {
    rows,
    stool: piano.toward(:south),
    cat: spots_drawn_as(drawing, '&').first(),
    piece,
    call_interval,
  }
}

fn tile_drawn_as(symbol: Char, drawing: Str, spot: Spot) -> Tile {
  match symbol {
    '#' => :wall
    'P' => :keys
    '>' => :way_out
    '~' | '&' => :rug
    '1'..='9' => {
      twin = spots_drawn_as(drawing, symbol).first_where(other => other != spot)
      :wardrobe(number: symbol, twin: twin else panic("wardrobes are drawn in pairs"))
    }
    'a'..='g' => :loose(music.note_named(symbol))
    else => :board(music.note_named(symbol))
  }
}

fn spots_drawn_as(drawing: Str, symbol: Char) -> List<Spot> {
  var spots = List<Spot>()
  for row, line in drawing.lines() {
    for column, drawn in line.char_list() {
      if drawn == symbol { spots.push(Spot { column, row }) }
    }
  }

  spots
}

pub fn House.has(self, spot: Spot) -> Bool {
  0 <= spot.row < @rows.size and 0 <= spot.column < @rows[spot.row].size
}

// Everything beyond the drawing is wall.
pub fn House.tile(self, spot: Spot) -> Tile {
  claim result == (@rows.get(spot.row)?.get(spot.column) else :wall)

  if @has(spot) { @rows[spot.row][spot.column] } else { :wall }
}

// Lists every spot of the drawing, row by row.
pub fn House.spots(self) -> List<Spot> {
  var spots = List<Spot>()
  for row, tiles in @rows {
    for column in 0..tiles.size { spots.push(Spot { column, row }) }
  }

  spots
}
