// What the narrator says on any day. Lines fit in 80 columns.
import ./attempt { Hint, Refuge, Retreat, patience }
import ./house { Tile }
import ./music { Piece, Place }
import ./wording { counted }

pub fn title(week: Int) -> Text { "THE FLOORBOARDS KNOW THE TUNE (week {week})" }

// This is only true before the week's first step.
pub fn welcome(week: Int) -> List<Text> {
  [
    title(week),
    "",
    "Your friends are under the window. Your mother is upstairs, and will notice the",
    "moment the piano stops. But every floorboard in this house creaks a note, so",
    "walk the tune: step with n, e, s and w, as many to a line as you dare.",
    "Type help for the rest.",
    "",
  ]
}

pub const help = """
  n e s w   step north, east, south or west. String them together: eesen
            A line stops early at a wall or a wrong note.
  r         before a step, as in re: I mean this note as the start of the bar.
            You only need it when that note is also the next one.
  undo      take back a step (u for short), but not a wrong note
  undo 3    take back three, or any other number (so do uuu and undo 3 steps)
  stool     scuttle back to the piano and begin again. Mother stays put.
  chalk     mark the place where you are, instead of any earlier mark
  back      return to your chalk mark, with the tune, the calls and the cat as
            they were. Mother stays put. Being caught rubs the mark out.
  hint      ask the portrait of Great-Aunt Maud, who used to do this herself
  book      list your best go at each house. Start with --book FILE to keep a
            practice book, which also keeps your place when you stop.
  look      show the house again (so does an empty line)
  quit      give in and practice

  Each step must land on the first note of Coming, or on the first note of Again,
  which takes you back to the start of the bar. A step marked * is drowned out by
  your friends: it can be anything, and the tune waits. Any other note sends the
  tune back to the top and brings Mother nearer. The third brings her in.
  Walk into the cat with keys behind it, and the next five steps, marked &, can
  be anything too. A small letter is a loose board, which sounds its note twice.
  Step into a numbered wardrobe and you walk straight out of its twin.
  """

pub const bump = "Something is in the way. You stop short, without a sound."

pub const giving_up = "You sit down and actually practice. Your mother wonders what's wrong."

pub const back_at_stool = "You scuttle back to the stool and take a breath."

pub const chalked = "You chalk a small cross on the floor."

pub const back_at_chalk_mark = "You tiptoe back to your chalk mark."

pub const no_chalk_mark = "You have no chalk mark in this house. Type chalk to make one."

pub const found_place = "You find your place in the practice book."

pub const no_book = "You have no practice book. Start with --book FILE to keep one."

pub const nothing_to_undo =
  "There's no more to take back. Type stool to begin again from the piano."

pub table no_quiet_way(refuge: Refuge) -> Str {
  :stool      => "There's no quiet way on from here. Type stool to begin again from the piano."
  :chalk_mark => "There's no quiet way on from here. Type back to return to your chalk mark."
}

pub table cornered(retreat: Retreat) -> Str {
  :undo(_)         => "Every step from here would give you away. Try undo."
  :to(:stool)      => "Every step from here would give you away. Try stool."
  :to(:chalk_mark) => "Every step from here would give you away. Try back."
}

pub fn hint(hint: Hint) -> Text {
  advice = match hint {
    :steps(moves) => "I always went {moves.map(move => move.spelling()).join(" ")}"
    :stuck(:undo(count)) => "Not that way, child. Undo {counted(count, "step")}"
    :stuck(:to(:stool)) => "Hopeless from there. Back to the stool"
    :stuck(:to(:chalk_mark)) => "Hopeless from there. Back to your chalk"
  }

  "Great-Aunt Maud's portrait murmurs: \"{advice}.\""
}

// Even once she's upstairs again, she remembers the day's wrong notes.
pub fn mother_line(mother_nearness: Int, wrong_notes_today: Int) -> Text {
  claim (result == "Mother  upstairs, suspecting nothing")
    == (mother_nearness == 0 and wrong_notes_today == 0)

  match mother_nearness {
    0 if wrong_notes_today == 0 => "Mother  upstairs, suspecting nothing"
    0 => "Mother  upstairs, with her door open"
    1 => "Mother  on the stairs, listening"
    else => "Mother  just outside the door: one more wrong note will do it"
  }
}

// Says what was wrong with a step onto this tile, from this place in the piece.
pub fn mistake(tile: Tile, piece: Piece, place: Place) -> Text {
  sound = match tile {
    :board(note) => "The board groans out {note.letter}"
    :loose(note) => "The loose board clatters {note.letter} {note.letter}"
    else => "The rug makes no sound at all"
  }

  next = piece.next_note(place)
  var wanted = Text(next.letter)

  // If a loose board's first note was right, it was the one after that it missed.
  if tile == :loose(next) {
    wanted.add(" and then {piece.next_note(piece.after(place)).letter}")
  }

  "{sound}, with the tune at {wanted}."
}

pub fn shout(mother_nearness: Int) -> List<Text> {
  if mother_nearness == patience {
    return [
      "\"From the top!\" The last footsteps, and then the door. Your mother looks at the",
      "empty stool, and at you, on one leg. You are marched back to the piano, and",
      "she goes upstairs again.",
    ]
  }

  if mother_nearness == 1 { return ["\"From the top!\" Footsteps on the stairs."] }
  ["\"From the top! I shan't tell you again.\" More footsteps, right to the bottom."]
}
