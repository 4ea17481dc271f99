import ./week_42 { monday_dead_end, monday_way, tuesday_way }

// Types the lines on Monday of week 42, with a new practice book, and returns the last reply.
fn scored(lines: [Str]) -> Text {
  var game = Game(42, :monday, Bests()), reply = ""
  for line in lines { reply = game.type(line) }
  reply
}

test "with a practice book, the day's score follows the line about Mother" {
  expect scored([monday_way]).contains("""
    Nobody suspects a thing.
    Today: 19 steps (Maud 19), 0 wrong notes, 0 hints, gold star

    TUESDAY
    """)
}

test "without a practice book, nothing is scored" {
  var game = Game(42, :monday)
  expect not game.type(monday_way).contains("Today:")
  expect game.type("book")
    == "You have no practice book. Start with --book FILE to keep one.\n{game.type("look")}"
}

test "bumps, undone steps and those before the stool don't count, and nor do other questions" {
  before = each("w", "een,uuu", "een,undo 99", "een,stool", "look,book,help,xyzzy")
  expect scored(before.split(',').list() + [monday_way]).contains("0 hints, gold star")
}

test "a wrong step counts, and so do the steps that led to it" {
  var game = game_in("#P#\n>ACG\n#\n#\n#\n#", "CA")
  game.bests = Bests()
  _ = game.type("ee")
  _ = game.type("undo")
  expect game.type("www").contains("Today: 5 steps (Maud 1), 1 wrong note, 0 hints\n")
}

test "being caught starts the steps again, but not the wrong notes or the hints" {
  reply = scored(["hint", "s", "stool", "s", "stool", "s", monday_way])
  expect reply.contains("supper.\nToday: 19 steps (Maud 19), 3 wrong notes, 1 hint\n")
}

test "after back, the steps that count are those to the chalk mark and those from it" {
  detour = each("eesse", "undo 3", "stool", "stool,ee,back,ee")
  expect scored(["een", "chalk"] + detour.split(',').list() + ["back", monday_way[3..]])
    .contains("Today: 19 steps (Maud 19), 0 wrong notes, 0 hints, gold star\n")

  // Marking time for two calls leaves the rest of Maud's way as it was.
  expect scored(["ee", "we".repeat(7), "chalk", "stool", "back", monday_way[2..]])
    .contains("Today: 33 steps (Maud 19), 0 wrong notes, 0 hints\n")
}

test "back takes no wrong note or hint off the score" {
  reply = scored(["chalk", "hint", "s", "back", monday_way])
  expect reply.contains("supper.\nToday: 19 steps (Maud 19), 1 wrong note, 1 hint\n")
}

test "every hint counts, whatever Maud answers" {
  reply =
    scored(["hint", monday_dead_end, "hint", "stool", "eeneesss", "hint", "stool", monday_way])
  expect reply.contains("Today: 19 steps (Maud 19), 1 wrong note, 3 hints\n")
}

test "each day is scored afresh, and book lists the bests straight above the map" {
  var game = Game(42, :monday, Bests())
  expect game.type("book") == "Nothing in the book yet.\n{game.type("look")}"
  for line in ["hint", monday_way, tuesday_way] { _ = game.type(line) }

  expect game.type("book") == """
    Week 42 Monday: 19 steps (Maud 19), 0 wrong notes, 1 hint
    Week 42 Tuesday: 40 steps (Maud 40), 0 wrong notes, 0 hints, gold star
    {game.type("look")}
    """
}
