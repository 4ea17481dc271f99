// Chalk and back, through the real main.
import server/scenarios
import ./main { not_understood, practice, replies, screen_of, with_tool }
import ./week_42 { monday_way, wednesday_to_cat }

const chalked = "You chalk a small cross on the floor.\n"
const tiptoed = "You tiptoe back to your chalk mark.\n"
const no_mark = "You have no chalk mark in this house. Type chalk to make one.\n"

test "back returns to the chalk mark as often as I like, and remarks carry on" with scenarios {
  with_tool(() => {
    lines: List<Str> = ["back", "een", "chalk", "back", "eesse", "back", "eesse", "back"]
    said = replies("--week 42", lines)
    marked = screen_of(said[2])
    expect said[1] == no_mark + screen_of(said[0]) and said[3] == chalked + marked
    for at in [4, 6, 8] { expect said[at] == tiptoed + marked }
    expect said[5].contains("trouble with that bar.\"\nUnder the window: \"ARE YOU COMING")
    expect said[7].contains("had this bit?\"\nUnder the window: \"WE'VE GOT A BALL")
  })
}

test "a chalk mark outlasts stool and undo, and brings back what I could undo" with scenarios {
  with_tool(() => {
    lines: List<Str> = ["eenee", "  CHALK ", "stool", "Back", "undo 2", "back", "undo 5", "undo 1"]
    said = replies("--week 42", lines)
    expect said[4] == tiptoed + screen_of(said[1]) and said[6] == said[4]
    expect said[5].contains("♫ C[G]E E") and said[7] == screen_of(said[0])
    expect said[8].starts_with("There's no more to take back.")
  })
}

test "back puts back the cat, or what was left of his music" with scenarios {
  with_tool(() => {
    lines: List<Str> = [
      wednesday_to_cat,
      "chalk",
      "sw",
      "back",
      "sw",
      "chalk",
      "stool",
      "back",
      "swww",
    ]
    said = replies("--week 42 --day wednesday", lines)
    expect said[3].starts_with("You shove Czerny") and said[4] == tiptoed + screen_of(said[1])
    expect said[5].starts_with("Czerny meets the keys") and said[5].contains("Coming  & * & & E")
    expect said[8] == tiptoed + screen_of(said[5]) and said[9].contains("Schoenberg")
  })
}

test "a new chalk mark replaces the old one, and a line with more on it does nothing"
    with scenarios {
  with_tool(() => {
    lines: List<Str> = ["chalk", "see", "chalk", "snw", "back 2", "chalk here", "back", "hint"]
    said = replies("--week 42 --day tuesday", lines)
    for reply in said[5..7] { expect reply == not_understood + screen_of(said[4]) }

    expect said[7] == tiptoed + said[2] and said[8].contains("I always went n e e e.")
  })
}

test "getting out rubs out the chalk mark, and so does being caught" with scenarios {
  with_tool(() => {
    left = replies("--week 42", [monday_way[..18], "chalk", "stool", "back", "e", "back"])
    expect left[5].starts_with("TUESDAY") and left[6] == no_mark + screen_of(left[5])

    caught = replies("--week 42", ["ee", "chalk", "stool", "s", "stool", "s", "stool", "s", "back"])
    expect caught[8].contains("marched back") and caught[9] == no_mark + screen_of(caught[8])
  })
}

test "the shout and the hint send me to my chalk mark when that will do" with scenarios {
  with_tool(() => {
    said = replies("--week 42 --day friday", ["eneeess", "chalk", "e", "hint", "back", "hint"])
    expect said[3].contains(
      "stairs.\nThere's no quiet way on from here. Type back to return to your chalk mark.\n ┌"
    )
    expect said[4].starts_with(
      "Great-Aunt Maud's portrait murmurs: \"Hopeless from there. Back to your chalk.\"\n ┌"
    )
    expect said[6].contains("I always went s e e n.")
  })
}

test "so does a dead end, until the mark is hopeless too" with scenarios {
  with_tool(() => {
    lines: List<Str> = [
      "eeneess", "chalk", "s", "look", "undo", "chalk", "hint", "stool", "eeneesss",
    ]
    said = replies("--week 42", lines)
    for reply in said[3..6] {
      expect reply.ends_with("\nEvery step from here would give you away. Try back.")
    }

    expect said[3].contains("Type back to return")
    expect said[5].starts_with("There's no more to take back. Type stool to begin again")
    for at in [6, 7, 9] { expect said[at].ends_with("Try stool.") }
    expect said[7].contains("Back to the stool.") and said[9].contains("here. Type stool to begin")
  })
}

test "advice to undo stays, even with a good chalk mark" with scenarios {
  with_tool(() => {
    said = replies("--week 42 --day tuesday", ["se", "chalk", "w", "hint"])
    expect said[3].ends_with("Try undo.") and said[4].contains("Undo 1 step.")
  })
}

test "a book keeps my chalk mark until the week is dropped" with scenarios {
  with_tool(() => {
    marked = replies("--week 42", ["eenee"])[1]
    _ = practice("--week 42", ["eenee", "chalk", "stool"])
    expect practice("", ["back"]).ends_with("\n{tiptoed}{screen_of(marked)}\n")
    expect practice("--week 42 --afresh", ["back"]).contains(no_mark)
  })
}

test "a game that carries on at a dead end still sends me to my chalk mark" with scenarios {
  with_tool(() => {
    _ = practice("--week 42", ["eeneess", "chalk", "s"])
    expect practice("", []).ends_with("Try back.\n")
  })
}
