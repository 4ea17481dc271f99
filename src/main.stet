// Plays the game on standard input and output, a line at a time.
import cli
import io
import ./book { Bookmark }
import ./book_file { BookFile, Refusal }
import ./builder { Week }
import ./command
import ./days { Day }
import ./game { Game }
import ./score { Bests }

// Sneak out of piano practice by walking the tune on the floorboards.
data Options {
  week: Week?,      // which week's houses to play (a random one if left out)
  day: Day?,        // the day to begin on (monday if left out)
  book: cli.File?,  // a practice book, which keeps your place and your best go at each house
  afresh: Bool,     // drop the book's unfinished week, and keep your bests
} where book is not none or not afresh, "--afresh needs --book"

Options is cli.Cli { day as "--day", book as "--book FILE" }

// The options ask for something other than the book's unfinished week.
data Unfinished { week: Week, day: Day }

// Nothing is seen until it has been saved.
fn show(lines: [Text], game: Game, edit file: BookFile?) {
  claim (file is none) == (old file is none)
  claim before Console.print(_) {
    old file is none or any BookFile.save(_, saved) returned _ { saved == game.book() }
  }

  if edit file is some(kept) {
    kept.save(game.book() else panic("a game with a file has a practice book"))
  }

  for line in lines { Console.print(line) }
}

fn play(take game: Game, opening: [Text], take file: BookFile?) {
  show(opening, game, edit file)
  var input = io.stdin()
  while not game.is_over {
    line = input.read_line() catch e { fail NoInput { error: e } }
    typed = line else return
    reply = game.respond(command.parse(typed.utf8_lossy()))
    show([""] + reply, game, edit file)
  }
}

// Tells a failure of standard input from one of the book's file.
data NoInput { error: io.Error }

fn begin_week(options: Options, take bests: Bests?, take file: BookFile?) {
  week = options.week else (1 + Random.below(builder.last_week))
  game = Game(week, options.day else :monday, bests)
  opening = game.opening()
  play(game, opening, file)
}

fn carry_on(options: Options, bookmark: Bookmark, take bests: Bests, take file: BookFile) {
  if not bookmark.agrees_with(options.week, options.day) {
    fail Unfinished { week: bookmark.week, day: bookmark.day }
  }

  game = Game.resume(bookmark, bests) else fail Refusal.not_a_book
  opening = game.reopening()
  play(game, opening, file)
}

fn start(options: Options) {
  claim never uses Console except [show]

  named = options.book else return begin_week(options, none, none)
  (file, saved) = book_file.open(named.path())
  if saved.bookmark is some(bookmark) and not options.afresh {
    carry_on(options, bookmark, saved.bests, file)
  } else {
    begin_week(options, saved.bests, file)
  }
}

fn main() -> u8 {
  options = cli.read<Options>("floorboards") catch e { return cli.report(e) }
  start(options) catch e {
    return match e {
      Unfinished(left) => io.report(
        2,
        "floorboards: week {left.week} is unfinished, on {left.day}. Leave out --week and --day to carry on, or add --afresh to drop it",
      )
      Refusal(refusal) => io.report(1, "floorboards: {refusal.message}")
      io.Error(error) => io.report(1, "floorboards: can't use {error}")
      NoInput(failure) => io.report(1, "floorboards: {failure.error}")
    }
  }

  0
}
