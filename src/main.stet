// Plays the game on standard input and output, a line at a time.
import cli
import io
import ./builder { Week }
import ./command
import ./days { Day }
import ./game { Game }

// Sneak out of piano practice by walking the tune on the floorboards.
data Options {
  week: Week?,         // which week's houses to play (a random one if left out)
  day: Day = :monday,  // the day to begin on
}

Options is cli.Cli { day as "--day" }

fn print_lines(lines: [Text]) {
  for line in lines { Console.print(line) }
}

fn play(take game: Game) {
  print_lines(game.opening())
  var input = io.stdin()
  while not game.is_over {
    line = input.read_line() else return
    Console.print("")
    print_lines(game.respond(command.parse(line.utf8_lossy())))
  }
}

fn main() -> u8 {
  options = cli.read<Options>("floorboards") catch e { return cli.report(e) }
  week = options.week else (1 + Random.below(builder.last_week))
  play(Game(week, options.day)) catch e { return io.report(1, "floorboards: {e}") }

  0
}
