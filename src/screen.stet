// Draws the house and the coming notes as lines of text.
import ./house { Direction, House, Spot, Tile }
import ./music { Piece, Place }
import ./walk { State }

// More than any call interval, so that the next call is always among them.
const steps_shown = 22

pub fn draw(house: House, state: State) -> List<Text> {
  var lines = map_lines(house, state)
  for row, entry in legend(house, state) { lines[row].add("   {entry}") }

  lines + [
    "Coming  {coming(house, state)}",
    "Again   {again(house.piece, state.place)}",
    "Call    {next_call(state)}, then every {house.call_interval} steps",
  ]
}

// Shows the whole bar, since a pupil who goes back has to walk all of it.
fn again(piece: Piece, place: Place) -> Text {
  notes = piece.bars[place.bar].map(note => note.letter).join(" ")
  first = piece.again_note(place)
  needs_asking = piece.follow(place, first, :carry_on) != piece.follow(place, first, :go_back)
  how = if needs_asking { ", if you type r before the step" } else { "" }
  "{notes}  (bar {place.bar + 1} from its start{how})"
}

fn next_call(state: State) -> Text {
  if state.steps_to_call == 1 { return "* NOW: this step can be anything" }
  "* on step {state.steps_to_call} from here"
}

fn coming(house: House, state: State) -> Text {
  var words = List<Text>()
  for beat in walk.forecast(house, state, steps_shown) {
    match beat {
      :note(note, starts_bar) => {
        is_top = words.is_empty() and state.place == music.top
        if starts_bar and not is_top { words.push("|") }
        words.push(note.letter)
      }
      :hidden(cover) => words.push(if cover is :drowned { "*" } else { "&" })
    }
  }

  words.join(" ")
}

fn legend(house: House, state: State) -> List<Text> {
  var entries: List<Text> = ["[ ] you"]
  if state.cat is not none { entries.push(" &  the cat") }
  for spot in house.spots() {
    if legend_entry(house.tile(spot)) is some(entry) { entries.push_unique(entry) }
  }

  entries
}

fn legend_entry(tile: Tile) -> Str? {
  match tile {
    :wall | :board(_) => none
    :keys => " ♫  the keys"
    :way_out => " >  the way out"
    :loose(_) => "a-g sound twice"
    :wardrobe(_, _) => "1-3 wardrobes, in pairs"
    :rug => " ~  a silent rug"
  }
}

fn symbol(tile: Tile) -> Text {
  match tile {
    :wall => "■"
    :keys => "♫"
    :way_out => ">"
    :board(note) => note.letter
    :loose(note) => note.name
    :wardrobe(number, _) => "{number}"
    :rug => "~"
  }
}

// Tiles take every other column. The columns between them hold the pupil's brackets.
fn map_lines(house: House, state: State) -> List<Text> {
  var lines = List<Text>()
  for row, tiles in house.rows {
    var line = ""
    for column, tile in tiles {
      spot = Spot { column, row }
      line.add(gap_before(house, state, spot))
      line.add(match tile {
        :wall => wall_symbol(house, spot)
        else => if state.cat == spot { "&" } else { symbol(tile) }
      })
    }

    lines.push(line)
  }

  lines
}

fn gap_before(house: House, state: State, spot: Spot) -> Str {
  left = spot.toward(:west)
  if spot == state.spot { return "[" }
  if left == state.spot { return "]" }
  if is_drawn_wall(house, left) and is_drawn_wall(house, spot) { "─" } else { " " }
}

fn is_drawn_wall(house: House, spot: Spot) -> Bool { house.has(spot) and house.tile(spot) is :wall }

// Joins a piece of wall to the walls and doors beside it. One that stands alone is furniture.
fn wall_symbol(house: House, spot: Spot) -> Text {
  joins = Direction.all.filter(direction => {
    next = spot.toward(direction)
    is_drawn_wall(house, next) or house.tile(next) is :way_out | :wardrobe(_, _)
  })

  match joins.map(direction => direction.letter).join("") {
    "" => symbol(:wall)
    "n" | "s" | "ns" => "│"
    "e" | "w" | "ew" => "─"
    "ne" => "└"
    "nw" => "┘"
    "es" => "┌"
    "sw" => "┐"
    "nes" => "├"
    "nsw" => "┤"
    "new" => "┴"
    "esw" => "┬"
    else => "┼"
  }
}
