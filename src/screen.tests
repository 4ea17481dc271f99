import ./days { Day }

const small_house = """
  #######
  #PA#BC#
  #CDEFG>
  #AB#CD#
  #######
  """

test "the map, the coming notes and the next call" {
  house = House(small_house, Piece("GEE FDD CD"), 5)
  expect draw(house, walk.start(house)).join("\n") == """
     ┌─────┬─────┐   [ ] you
     │ ♫ A │ B C │    ♫  the keys
     │[C]D E F G >    >  the way out
     │ A B │ C D │
     └─────┴─────┘
    Coming  G E E | F * D D | C D * | G E E | F * D D | C D * | G E
    Again   G E E  (bar 1 from its start)
    Call    * on step 5 from here, then every 5 steps
    """
}

test "partway through a bar, just before a call" {
  house = House(small_house, Piece("GEE FDD CD"), 5)
  place = Place { bar: 1, played: 2 }
  lines = draw(house, State { ..walk.start(house), place, steps_to_call: 1 })
  expect lines[5].starts_with("Coming  * D | C D | G * E E")
  expect lines[6] == "Again   F D D  (bar 2 from its start)"
  expect lines[7] == "Call    * NOW: this step can be anything, then every 5 steps"
}

expect Day.all.all(day => day.call_interval <= steps_shown)

test "the cat is on the map until it's shoved, and then among the coming notes" {
  house = House("#P###\n#A&P#\n#\n#\n#", Piece("CDE"), 4)
  before = walk.start(house)
  expect draw(house, before)[1].contains("[A]& ♫")

  shove = walk.step(house, before, walk.Move { direction: :east }) else panic("the cat is stuck")
  lines = draw(house, shove.state)
  expect lines[1].contains("A[~]♫")
  expect lines[5].starts_with("Coming  & & * & & | C * D E")
}

test "it says when going back needs an r" {
  expect again(Piece("CCG"), Place { bar: 0, played: 1 })
    == "C C G  (bar 1 from its start, if you type r before the step)"
}

test "a bar line is shown even before the very next note, where a loose board depends on it" {
  house = House(small_house, Piece("GEE FDD CD"), 5)
  state = State { ..walk.start(house), place: Place { bar: 0, played: 3 } }
  expect coming(house, state).starts_with("| F D D | C *")
}
