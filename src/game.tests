import ./house { House }
import ./music { Piece }
import ./player { Turn, play }
import ./solver
import ./week_42 { monday_dead_end, monday_way, tuesday_way }

// A Monday in a house that the test has drawn.
fn game_in(drawing: Str, score: Str) -> Game {
  Game { week: 1, day: :monday, attempt: Attempt(House(drawing, Piece(score), 9)) }
}

// Room for the legend, and for a corridor of these boards to the east of the stool.
fn corridor(boards: Str, score: Str) -> Game { game_in("#P\n#A{boards}\n#\n#\n#\n#", score) }

fn Game.type(edit self, line: Str) -> Text { @respond(command.parse(line)).join("\n") }

test "a line of steps stops at a wrong note, with a shout and footsteps" {
  var game = corridor("CGCD", "CD")
  reply = game.type("eeee")
  expect reply.starts_with("The board groans out G, with the tune at D.")
  expect reply.contains("\"From the top!\" Footsteps on the stairs.")
  expect reply.contains("A C[G]C D") and reply.contains("Mother  on the stairs")
}

test "a line of steps stops at a wall" {
  var game = corridor("CD", "CD")
  reply = game.type("ene")
  expect reply.contains(story.bump) and reply.contains("A[C]D")
}

test "a bump costs nothing, even with Mother on the stairs" {
  var game = corridor("GCD", "CD")
  _ = game.type("e")
  _ = game.type("e")
  before = game
  expect game.type(each("n", "ne", "rs")).contains(story.bump)
  expect game == before
}

test "steps after the way out aren't taken in tomorrow's house" {
  var game = game_in("#P#\n>A#\n#\n#\n#\n#", "CD")
  _ = game.type("weee")
  expect game.attempt == Game(1, :tuesday).attempt
}

test "each wrong note has its own shout, and the Mother line says where she has got to" {
  var game = corridor("Ga~", "CD")
  expect game.type("look").lines().has("Mother  upstairs, suspecting nothing")

  first = game.type("e").lines().map(line => Text(line))
  expect first[0] == "The board groans out G, with the tune at C."
  expect first[1] == "\"From the top!\" Footsteps on the stairs."
  expect first.has("Mother  on the stairs, listening")

  second = game.type("e").lines().map(line => Text(line))
  expect second[0] == "The loose board clatters A A, with the tune at C."
  expect second[1].starts_with("\"From the top! I shan't tell you again.\"")
  expect second.has("Mother  just outside the door: one more wrong note will do it")

  third = game.type("e").lines().map(line => Text(line))
  expect third[0] == "The rug makes no sound at all, with the tune at C."
  expect third[1].starts_with("\"From the top!\" The last footsteps, and then the door.")
  expect third.has("Mother  upstairs, with her door open")
}

test "a loose board that's only wrong the second time is told what should have followed" {
  var game = corridor("Cd", "CDE")
  expect game.type("ee").lines()[0]
    == "The loose board clatters D D, with the tune at D and then E."
}

test "once Mother has come down, she isn't heard from upstairs" {
  var game = corridor("GCD", "CDE")
  expect game.type("e").contains("Mother  on the stairs")

  remark = game.type("eew")
  expect remark.contains("Slowly, and get it right") and not remark.contains("Upstairs")
  expect not game.type("quit").contains("Upstairs")
}

test "being caught starts the same house afresh" {
  var game = corridor("GGG", "CD")
  fresh = game.attempt
  _ = game.type("e")
  _ = game.type("e")
  expect game.type("e").contains("marched back")
  expect game.attempt == fresh
}

test "every reply that leaves the game going shows the coming notes and the next call" {
  var game = corridor("CGCD", "CD")
  reply = game.type(
    each("", "help", "hint", "book", "u", "stool", "chalk", "back", "xyzzy", "n", "e", "ee")
  )
  expect reply.contains("\nComing  ") and reply.contains("\nCall    ")
}

test "a quiet week goes through every day, and ends" {
  var game = Game(5, :monday)
  for day in Day.all {
    expect game.day == day and not game.is_over
    moves = solver.way_out(game.attempt.house, game.attempt.state) else panic("no way out")
    reply = game.respond(:walk(moves)).join("\n")
    expect reply.contains("Nobody suspects") and not reply.contains("From the top")
    expect diary.rooms(day).all(description => reply.count(description) == 1)
    expect reply.contains("Miss Pym's report") == (day is :friday)
    expect reply.lines().all(line => line.char_count() <= 80)
  }

  expect game.is_over
}

test "a dead end is pointed out, and undo leads back from it" {
  var game = corridor("CDEB", "CD E F")
  expect game.type("eee").contains("Every step from here would give you away. Try undo.")
  expect game.type("uu").contains("A[C]D")
  expect game.type("uu").contains(story.nothing_to_undo)
}

test "undo and stool leave Mother where she is, and the wrong note on the report" {
  var game = corridor("GCD", "CD")
  _ = game.type("e")
  _ = game.type("ee")
  expect game.type(each("undo", "uuuu", "stool")).contains("Mother  on the stairs")
  expect game.attempt.mother_nearness == 1 and game.wrong_notes_today == 1
}

test "a hint is spelled as it has to be typed, and says how far to undo" {
  var game = corridor("CDCDCE>", "CDCE")
  expect game.type("hint").contains("I always went e e re e.")
  _ = game.type("eee")
  expect game.type("hint").contains("Undo 1 step.")
}

test "stool goes back to the piano, and is advised at a dead end with nothing to undo" {
  var game = corridor("GB", "CD")
  expect game.type("e").ends_with("Every step from here would give you away. Try stool.")
  reply = game.type("stool")
  expect reply.starts_with(story.back_at_stool) and reply.contains("[A]G B")
}

test "a hopeless slip is pointed out in that reply only, even though some step is safe" {
  var game = corridor("GCDB", "CD")
  reply = game.type("e")
  expect reply.lines()[2] == story.no_quiet_way(:stool)
    and not reply.contains("Every step from here")
  expect not game.type(each("look", "hint", "e", "n", "undo", "xyzzy")).contains("no quiet way")
}

test "the slip that brings Mother in is never called hopeless" {
  var game = corridor("GGG", "CD")
  for _ in 0..2 { expect game.type("e").contains("no quiet way") }
  expect not game.type("e").contains("no quiet way")
}

test "back leaves Mother where she is, and brings back what could be undone before the shout" {
  var game = corridor("CDG", "CD")
  for line in ["ee", "chalk", "e"] { _ = game.type(line) }
  reply = game.type("back")
  expect reply.contains("A C[D]G") and reply.contains("Mother  on the stairs")
  expect game.type("undo 2").contains("[A]C D G") and game.wrong_notes_today == 1
}

test "a chalk mark that's made after a wrong note doesn't let it be undone, or heard twice" {
  var game = corridor("GCD", "CD")
  for line in ["e", "e", "chalk"] { _ = game.type(line) }
  chalked = game
  for line in ["stool", "back", "back"] { _ = game.type(line) }
  expect game == chalked

  reply = game.type("undo 2")
  expect reply.starts_with(story.nothing_to_undo) and reply.contains("A[G]C D")
}

test "a chalk mark at the stool is a mark like any other" {
  var game = corridor("CD", "CD")
  stool = game.type("look")
  for line in ["chalk", "ee"] { _ = game.type(line) }
  expect game.type("back") == "{story.back_at_chalk_mark}\n{stool}"
  expect game.type("undo").starts_with(story.nothing_to_undo)
}

test "no room is described again after going back" {
  var game = Game(42, :monday)
  _ = game.type("chalk")
  expect game.type("eeneessee").contains("The hall.")
  _ = game.type("back")
  expect not game.type("eeneessee").contains("The hall.")
}

test "help prints the help" {
  var game = corridor("CD", "CD")
  expect game.type("help").starts_with(story.help) and story.help.contains("undo 3 ")
  expect story.help.contains("\nbook ") and story.help.contains("--book FILE")
  expect story.help.contains("\nchalk ") and story.help.contains("\nback ")
}

test "the household remarks on a call and on a second try, once to a line" {
  var game = corridor("CD", "CDE")
  reply = game.type("eewewewewewewewewew")
  expect reply.count("Under the window") == 1 and reply.count("Slowly, and get it right") == 1
}

test "the cat's performance has a beginning and an end" {
  var game = game_in("#P\n#A&P\n##~~~~~\n#\n#\n#", "CD")
  expect game.type("e").contains("You shove Czerny")
  expect not game.type("seee").contains("Schoenberg")
  expect game.type("e").contains("Schoenberg")
}

test "the report remembers the wrong notes of a try that ended in being caught" {
  var game = game_in("#P#\n>AGGG\n#\n#\n#\n#", "CD")
  for _ in 0..3 { _ = game.type("e") }
  _ = game.type("w")
  expect game.finished_days == [FinishedDay { day: :monday, wrong_notes: 3 }]
    and game.wrong_notes_today == 0
}

test "a wrong note is asked about at supper, and is on Saturday's report with every other day" {
  var game = game_in("#P#\n>AG\n#\n#\n#\n#", "AD")
  _ = game.type("e")
  var reply = game.type("ww")
  expect reply.contains("But after 1 wrong note, there will be questions at supper.")

  while not game.is_over {
    moves = solver.way_out(game.attempt.house, game.attempt.state) else panic("no way out")
    reply = game.respond(:walk(moves)).join("\n")
  }

  expect reply.contains("""
    SATURDAY: Miss Pym's report
      Lightly Row        1 wrong note
      London Bridge      flawless
      Ode to Joy         flawless
      Twinkle, Twinkle   flawless
      Brahms's Lullaby   flawless
    """)
}

test "the opening and the help fit in 80 columns" {
  var game = Game(999, :monday)
  text = game.opening().join("\n") + "\n" + game.type("help")
  expect text.lines().all(line => line.char_count() <= 80)
}

// Types the lines on Monday of week 42, with a new practice book, and returns the last reply.
fn scored(lines: [Str]) -> Text {
  var game = Game(42, :monday, Bests()), reply = ""
  for line in lines { reply = game.type(line) }
  reply
}

test "with a practice book, the day's score follows the line about Mother" {
  expect scored([monday_way]).contains("""
    Nobody suspects a thing.
    Today: 19 steps (Maud 19), 0 wrong notes, 0 hints, gold star

    TUESDAY
    """)
}

test "bumps, undone steps and those before the stool don't count, and nor do other questions" {
  before = each("w", "een,uuu", "een,undo 99", "een,stool", "look,book,help,xyzzy")
  expect scored(before.split(',').list() + [monday_way]).contains("0 hints, gold star")
}

test "a wrong step counts, and so do the steps that led to it" {
  var game = game_in("#P#\n>ACG\n#\n#\n#\n#", "CA")
  game.bests = Bests()
  _ = game.type("ee")
  _ = game.type("undo")
  expect game.type("www").contains("Today: 5 steps (Maud 1), 1 wrong note, 0 hints\n")
}

test "being caught starts the steps again, but not the wrong notes or the hints" {
  reply = scored(["hint", "s", "stool", "s", "stool", "s", monday_way])
  expect reply.contains("supper.\nToday: 19 steps (Maud 19), 3 wrong notes, 1 hint\n")
}

test "after back, the steps that count are those to the chalk mark and those from it" {
  detour = each("eesse", "undo 3", "stool", "stool,ee,back,ee")
  expect scored(["een", "chalk"] + detour.split(',').list() + ["back", monday_way[3..]])
    .contains("Today: 19 steps (Maud 19), 0 wrong notes, 0 hints, gold star\n")

  // Marking time for two calls leaves the rest of Maud's way as it was.
  expect scored(["ee", "we".repeat(7), "chalk", "stool", "back", monday_way[2..]])
    .contains("Today: 33 steps (Maud 19), 0 wrong notes, 0 hints\n")
}

test "back takes no wrong note or hint off the score" {
  reply = scored(["chalk", "hint", "s", "back", monday_way])
  expect reply.contains("supper.\nToday: 19 steps (Maud 19), 1 wrong note, 1 hint\n")
}

test "every hint counts, whatever Maud answers" {
  reply =
    scored(["hint", monday_dead_end, "hint", "stool", "eeneesss", "hint", "stool", monday_way])
  expect reply.contains("Today: 19 steps (Maud 19), 1 wrong note, 3 hints\n")
}

test "each day is scored afresh, and book lists the bests straight above the map" {
  var game = Game(42, :monday, Bests())
  expect game.type("book") == "Nothing in the book yet.\n{game.type("look")}"
  for line in ["hint", monday_way, tuesday_way] { _ = game.type(line) }

  expect game.type("book") == """
    Week 42 Monday: 19 steps (Maud 19), 0 wrong notes, 1 hint
    Week 42 Tuesday: 40 steps (Maud 40), 0 wrong notes, 0 hints, gold star
    {game.type("look")}
    """
}

test "without a practice book, nothing is scored" {
  var game = Game(42, :monday)
  expect not game.type(monday_way).contains("Today:")
  expect game.type("book")
    == "You have no practice book. Start with --book FILE to keep one.\n{game.type("look")}"
}

// Quits, and carries on from the practice book.
fn stopped(take game: Game) -> Game {
  _ = game.type("quit")
  saved = game.book()?.encode() else panic("there's no book")
  kept = Book.decode(saved) else panic("the book was refused")
  bookmark = kept.bookmark else panic("the week was dropped")
  Game.resume(bookmark, kept.bests) else panic("the bookmark was refused")
}

test "stopping before every turn changes no reply" (week: Week, day: Day, turns: [Turn; 12]) {
  set_time_limit(120s)  // Each stop builds the house again.
  var steady = Game(week, day, Bests()), stopping = copy steady
  for turn in turns {
    if steady.is_over { return }
    stopping = stopped(stopping)
    play([turn], line => {
      reply = steady.type(line)
      expect stopping.type(line) == reply and stopping == steady
      reply
    })
  }
}

test "a chalk mark is kept in the book, even at the stool or after a wrong note" {
  var game = Game(42, :monday, Bests())
  for line in [each("look", "een", "ene"), "chalk", "stool", "s"] { _ = game.type(line) }
  var resumed = stopped(game)
  expect resumed == game and resumed.type("back").starts_with(story.back_at_chalk_mark)
}

test "a bookmark is refused if its chalk mark is through a wall, or past an unheard wrong note" {
  bookmark = Game(42, :monday, Bests()).bookmark() else panic("there's no bookmark")
  chalk_mark: List<Move> = [Move { direction: each(:west, :south) }]
  expect Game.resume(Bookmark { ..bookmark, chalk_mark }, Bests()) is none
}

// What an opening says above the map has to agree with the screen below it.
fn check_opening(opening: [Text]) {
  (words, some(shown)) = opening.join("\n").cut_text(" ┌") else panic("there's no map")
  for place in ["upstairs", "on the stairs", "outside the door"] {
    if words.lower_ascii().contains(place) { expect shown.contains(place) }
  }

  if words.contains("Czerny") or words.contains(" cat") { expect shown.contains("&  the cat") }
}

test "no opening misplaces Mother or the cat" (week: Week, day: Day, turns: [Turn; 12]) {
  set_time_limit(120s)  // Each stop builds the house again.
  var game = Game(week, day, Bests())
  check_opening(game.opening())
  for turn in turns {
    play([turn], line => game.type(line))
    if game.is_over { return }
    opening = stopped(game).reopening()
    check_opening(opening)
    expect opening.join("\n") == """
      THE FLOORBOARDS KNOW THE TUNE (week {week})

      {game.day.name.upper_ascii()}: "{game.day.title}"
      You find your place in the practice book.
      {game.type("look")}
      """
  }
}
