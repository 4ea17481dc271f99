import ./days { Day }

const small_house = """
  #######
  #PA#BC#
  #CDEFG>
  #AB#CD#
  #######
  """

test "the map, the coming notes and the next call" {
  house = House(small_house, Piece("GEE FDD CD"), 5)
  expect draw(house, walk.start(house)).join("\n") == """
     ┌─────┬─────┐   [ ] you
     │ ♫ A │ B C │    ♫  the keys
     │[C]D E F G >    >  the way out
     │ A B │ C D │
     └─────┴─────┘
    Coming  G E E | F * D D | C D * | G E E | F * D D | C D * | G E
    Again   G E E  (bar 1 from its start)
    Call    * on step 5 from here, then every 5 steps
    """
}

test "partway through a bar, just before a call" {
  house = House(small_house, Piece("GEE FDD CD"), 5)
  place = Place { bar: 1, played: 2 }
  lines = draw(house, State { ..walk.start(house), place, steps_to_call: 1 })
  expect lines[5].starts_with("Coming  * D | C D | G * E E")
  expect lines[6] == "Again   F D D  (bar 2 from its start)"
  expect lines[7] == "Call    * NOW: this step can be anything, then every 5 steps"
}

expect Day.all.all(day => day.call_interval <= steps_shown)

test "the cat is on the map until it's shoved, and then among the coming notes" {
  house = House("#P###\n#A&P#\n#\n#\n#", Piece("CDE"), 4)
  before = walk.start(house)
  expect draw(house, before)[1].contains("[A]& ♫")

  shove = walk.step(house, before, walk.Move { direction: :east }) else panic("the cat is stuck")
  lines = draw(house, shove.state)
  expect lines[1].contains("A[~]♫") and not lines.any(line => line.contains("the cat"))
  expect lines[5].starts_with("Coming  & & * & & | C * D E")
}

test "it says when going back needs an r" {
  expect again(Piece("CCG"), Place { bar: 0, played: 1 })
    == "C C G  (bar 1 from its start, if you type r before the step)"
}

test "a bar line is shown even before the very next note, where a loose board depends on it" {
  house = House(small_house, Piece("GEE FDD CD"), 5)
  state = State { ..walk.start(house), place: Place { bar: 0, played: 3 } }
  expect coming(house, state).starts_with("| F D D | C *")
}

// Works out the three lines under the map from the score's letters alone, without the game's code.
fn expected_lines(score: Str, interval: Int, state: State) -> List<Text> {
  bars = score.words().list()
  bar = bars[state.place.bar]
  tune = "|{bars.join("|")}".repeat(4)
  var at = bars[..state.place.bar].sum(each => each.size + 1) + state.place.played
  if state.place.played > 0 { at += 1 }
  next = tune[at..].trim_prefix("|")[..1]
  needs_r = next == bar[..1] and state.place.played > 0

  var words = List<Text>()
  for step in 1..=22 {
    if step % interval == state.steps_to_call % interval {
      words.push("*")
    } else if step <= state.modern_steps {
      words.push("&")
    } else {
      if tune[at] == '|' {
        if at > 0 or step > 1 { words.push("|") }
        at += 1
      }

      words.push(tune[at..at + 1])
      at += 1
    }
  }

  notes = bar.char_list().map(letter => "{letter}").join(" ")
  how = if needs_r { ", if you type r before the step" } else { "" }
  call = match state.steps_to_call {
    1 => "NOW: this step can be anything"
    else => "on step {state.steps_to_call} from here"
  }

  [
    "Coming  {words.join(" ")}",
    "Again   {notes}  (bar {state.place.bar + 1} from its start{how})",
    "Call    * {call}, then every {interval} steps",
  ]
}

test "the lines under the map are right at every note of every piece, whatever is about to hide it" {
  day = each(Day.all)
  house = House(small_house, day.piece(), day.call_interval)
  var places: List<Place> = [music.top]
  for bar, notes in house.piece.bars {
    for played in 1..=notes.size { places.push(Place { bar, played }) }
  }

  for place in places {
    for steps_to_call in 1..=day.call_interval {
      for modern_steps in 0..=walk.spell {
        state = State { ..walk.start(house), place, steps_to_call, modern_steps }
        lines = draw(house, state)
        expect lines[5..] == expected_lines(day.score, day.call_interval, state)
        expect lines.all(line => line.char_count() <= 80)
      }
    }
  }
}

const odd_house = """
  ###1#####
  #PABCDEF#
  #Gabcdef#
  #g~~&PAA>
  #AA#AAAA#
  #AAAAAAA1
  #########
  """

test "the map shows every kind of tile, and the legend explains each" {
  house = House(odd_house, Piece("CD"), 5)
  expect draw(house, walk.start(house))[..7].join("\n") == """
     ┌──── 1 ────────┐   [ ] you
     │ ♫ A B C D E F │    &  the cat
     │[G]a b c d e f │   1-3 wardrobes, in pairs
     │ g ~ ~ & ♫ A A >    ♫  the keys
     │ A A ■ A A A A │   a-g sound twice
     │ A A A A A A A 1    ~  a silent rug
     └───────────────┘    >  the way out
    """
}
