// The tests of the commands. Those of game's parts are beside them, and use these helpers too.
import ./house { House }
import ./music { Piece }

// A Monday in a house that the test has drawn.
fn game_in(drawing: Str, score: Str) -> Game {
  Game { week: 1, day: :monday, attempt: Attempt(House(drawing, Piece(score), 9)) }
}

// Room for the legend, and for a corridor of these boards to the east of the stool.
fn corridor(boards: Str, score: Str) -> Game { game_in("#P\n#A{boards}\n#\n#\n#\n#", score) }

fn Game.type(edit self, line: Str) -> Text { @respond(command.parse(line)).join("\n") }

test "every reply that leaves the game going shows the coming notes and the next call" {
  var game = corridor("CGCD", "CD")
  reply = game.type(
    each("", "help", "hint", "book", "u", "stool", "chalk", "back", "xyzzy", "n", "e", "ee")
  )
  expect reply.contains("\nComing  ") and reply.contains("\nCall    ")
}

test "help prints the help" {
  var game = corridor("CD", "CD")
  expect game.type("help").starts_with(story.help) and story.help.contains("undo 3 ")
  expect story.help.contains("\nbook ") and story.help.contains("--book FILE")
  expect story.help.contains("\nchalk ") and story.help.contains("\nback ")
}

test "the opening and the help fit in 80 columns" {
  var game = Game(999, :monday)
  text = game.opening().join("\n") + "\n" + game.type("help")
  expect text.lines().all(line => line.char_count() <= 80)
}

test "a hint is spelled as it has to be typed, and says how far to undo" {
  var game = corridor("CDCDCE>", "CDCE")
  expect game.type("hint").contains("I always went e e re e.")
  _ = game.type("eee")
  expect game.type("hint").contains("Undo 1 step.")
}

test "a dead end is pointed out, and undo leads back from it" {
  var game = corridor("CDEB", "CD E F")
  expect game.type("eee").contains("Every step from here would give you away. Try undo.")
  expect game.type("uu").contains("A[C]D")
  expect game.type("uu").contains(story.nothing_to_undo)
}

test "undo and stool leave Mother where she is, and the wrong note on the report" {
  var game = corridor("GCD", "CD")
  _ = game.type("e")
  _ = game.type("ee")
  expect game.type(each("undo", "uuuu", "stool")).contains("Mother  on the stairs")
  expect game.attempt.mother_nearness == 1 and game.wrong_notes_today == 1
}

test "stool goes back to the piano, and is advised at a dead end with nothing to undo" {
  var game = corridor("GB", "CD")
  expect game.type("e").ends_with("Every step from here would give you away. Try stool.")
  reply = game.type("stool")
  expect reply.starts_with(story.back_at_stool) and reply.contains("[A]G B")
}

test "back leaves Mother where she is, and brings back what could be undone before the shout" {
  var game = corridor("CDG", "CD")
  for line in ["ee", "chalk", "e"] { _ = game.type(line) }
  reply = game.type("back")
  expect reply.contains("A C[D]G") and reply.contains("Mother  on the stairs")
  expect game.type("undo 2").contains("[A]C D G") and game.wrong_notes_today == 1
}

test "a chalk mark that's made after a wrong note doesn't let it be undone, or heard twice" {
  var game = corridor("GCD", "CD")
  for line in ["e", "e", "chalk"] { _ = game.type(line) }
  chalked = game
  for line in ["stool", "back", "back"] { _ = game.type(line) }
  expect game == chalked

  reply = game.type("undo 2")
  expect reply.starts_with(story.nothing_to_undo) and reply.contains("A[G]C D")
}

test "a chalk mark at the stool is a mark like any other" {
  var game = corridor("CD", "CD")
  stool = game.type("look")
  for line in ["chalk", "ee"] { _ = game.type(line) }
  expect game.type("back") == "{story.back_at_chalk_mark}\n{stool}"
  expect game.type("undo").starts_with(story.nothing_to_undo)
}

test "no room is described again after going back" {
  var game = Game(42, :monday)
  _ = game.type("chalk")
  expect game.type("eeneessee").contains("The hall.")
  _ = game.type("back")
  expect not game.type("eeneessee").contains("The hall.")
}
