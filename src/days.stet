// The week: each day's piece and floor plan.
//
// In a plan, # is a wall, P a keyboard, ~ a rug, & the cat, o a loose board, a digit a wardrobe and
// > the way out. Each room's floor is drawn with its own symbol, and the builder gives those boards
// their notes.
import ./house { CallInterval, House, Spot }
import ./music { Piece }

pub table Day | title: Str         | score: Str    | plan: Str      | call_interval: CallInterval {
  monday      | "Lightly Row"      | lightly_row   | monday_plan    | 7
  tuesday     | "London Bridge"    | london_bridge | tuesday_plan   | 7
  wednesday   | "Ode to Joy"       | ode_to_joy    | wednesday_plan | 7
  thursday    | "Twinkle, Twinkle" | twinkle       | thursday_plan  | 9
  friday      | "Brahms's Lullaby" | lullaby       | friday_plan    | 9
}

pub fn Day.piece(self) -> Piece { Piece(@score) }

pub const floor_symbols = ".,:;_"
const loose_symbol = "o"

// Returns the house as it's planned, with every board sounding A.
pub fn Day.untuned_house(self) -> House {
  claim result.piece == @piece()
  claim result.call_interval == if self is :monday | :tuesday | :wednesday { 7 } else { 9 }

  var drawing = @plan.replace(loose_symbol, "a")
  for symbol in floor_symbols.chars { drawing = drawing.replace("{symbol}", "A") }
  House(drawing, @piece(), @call_interval)
}

// Numbers the rooms by their floor symbols, so the music room is 0. Rugs and loose boards have
// none.
pub fn Day.room_at(self, spot: Spot) -> Int? {
  line = try @plan.lines().get(spot.row)
  floor_symbols.find(try line.get(spot.column))
}

const lightly_row = "GEE FDD CDEF GGG"

const monday_plan = """
  #############
  #P....#,,,,,#
  #.....#,,,,,>
  #......,,,,,#
  #......,,,,,#
  #.....#,,,,,#
  #############
  """

const london_bridge = "GAGF EFG DEF EFG GAGF EFG DG EC"

const tuesday_plan = """
  ################
  #P....#,,,~,,,,#
  #......,,,~,,,,#
  #......,,,~,,,,#
  #.....#,,,~,,,,#
  ############,,##
  #::::~:::::::::#
  >::::~:::#:::::#
  #::::~:::::::::#
  ################
  """

const ode_to_joy = "EEFG GFED CCDE EDD EEFG GFED CCDE DCC"

const wednesday_plan = """
  ##################
  #P....#,,,,,,,,,,#
  #......,,,#,#,,,,#
  #......,,,,,,,,,,#
  #.....#,,,,,,,,,,#
  ##############,,##
  #;;;;~~~:::::::::#
  #;;;;~~~:&:::#:::#
  >;;;;~~~:P:::::::#
  #;;;;~~~:::::::::#
  ##################
  """

const twinkle = "CCGG AAG FFEE DDC GGFF EED GGFF EED CCGG AAG FFEE DDC"

const thursday_plan = """
  ########################
  #P....#,,,o,,,,,o,,~,,,#
  #......,,,oo,,,oo,,~,,,#
  #......,,,,oo,oo,,,~,,,#
  #.....#,,,,,ooo,,,,~,,,#
  ####################,,,#
  #;;o;;;;~~~::::::oo::::#
  #;;oo;;;~~~P&:::::oo:::#
  >;;;o;;;~~~::::::oo::::#
  #;;oo;;;~~~:::::::oo:::#
  ########################
  """

const lullaby = "EEG EEG EGCB AAG DEFD DEF DFBA GBC CCC AFG ECFG AG CCC AFG ECFE DC"

const friday_plan = """
  #########1###2###########
  #P....~....#:::::::~~~::#
  #.....~....#:::#:::~~~::#
  #.....~....#:::::&P~~~::#
  #.....~....#:::::::~~~::3
  #########################
  #;;;;~;;;o;#,,,o,,,,,o,,#
  >;;;;~;;;;;#,o,,,o,,,,,,#
  ########;;;#,,,,,#,,,o,,#
  #;;o;;;;;;;#,,o,,#,o,,,,#
  3;;;;;o;;;;#,,,,,#,,,,,,#
  #;;;;;;;;;;#,,,,,#,,,,,,#
  #############2########1##
  """
