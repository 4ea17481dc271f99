// Helpers for the tests that run the real main on a simulated machine, and the tests of starting
// and stopping it. The files named main_*.tests have the rest.
import server/scenarios { read_file_bytes, run_command }

pub fn with_tool(scene: fn()) { scenarios.run(main, autostart: false, scene) }

// Returns the reply to each of these lines, with the opening first.
pub fn replies(arguments: Str, lines: [Str]) -> List<Text> {
  run = run_command(arguments, input: lines.join("\n"))
  expect run.exit_code == 0
  run.stdout.trim_end().split_text("\n\n").list().last_items(lines.size + 1).map(each => Text(each))
}

// Plays these lines with the book called mine, and returns all that's printed.
pub fn practice(options: Str, lines: [Str]) -> Text {
  run = run_command("{options} --book mine".trim(), input: lines.join("\n"))
  expect run.exit_code == 0 and run.stderr == ""
  run.stdout
}

// The game has to exit with this code and these words, print nothing and leave the book alone.
pub fn expect_refusal(options: Str, exit_code: Int, words: Str) {
  before = read_file_bytes("mine")
  run = run_command(options, input: "e\n")
  expect run.exit_code == exit_code and run.stderr.contains(words) and run.stdout == ""
  expect read_file_bytes("mine") == before
}

// Returns a reply from the top of its map on.
pub fn screen_of(reply: Str) -> Text {
  reply[reply.find_bytes(" ┌") else panic("there's no map")..]
}

pub const not_understood = "Step with n, e, s or w, or type help. Nothing has moved.\n"

test "the example in the README runs as shown" with scenarios {
  with_tool(() => {
    run = run_command("--week 42", input: "ee\nnee\nhint\ns s e e.\nsnenesneee\nquit\n")
    expect run.exit_code == 0 and not run.stdout.contains("From the top")
    expect run.stdout.contains("""
       ┌───────────┬───────────┐   [ ] you
       │ ♫ C G E E │ D D C C D │    ♫  the keys
       │[D]G E G G │ D F D C D >    >  the way out
       │ F E G G F E E E D D A │
       │ G D D F D F G E G A G │
       │ E F A F E │ E E A G D │
       └───────────┴───────────┘
      Coming  G E E | F D D * | C D E F | G G * G | G E E | F D * D
      Again   G E E  (bar 1 from its start)
      Call    * on step 7 from here, then every 7 steps
      Mother  upstairs, suspecting nothing
      """)
    expect run.stdout.contains("""
      Mother: "That's it, dear. Slowly, and get it right."
       ┌───────────┬───────────┐   [ ] you
       │ ♫ C G E[E]│ D D C C D │    ♫  the keys
       │ D G E G G │ D F D C D >    >  the way out
       │ F E G G F E E E D D A │
       │ G D D F D F G E G A G │
       │ E F A F E │ E E A G D │
       └───────────┴───────────┘
      Coming  | F * D D | C D E F * | G G G | G E E * | F D D | C D E
      Again   G E E  (bar 1 from its start)
      Call    * on step 2 from here, then every 7 steps
      Mother  upstairs, suspecting nothing

      Great-Aunt Maud's portrait murmurs: "I always went s s e e."
      """)
    expect run.stdout.contains("""
      You slip out by the front door, and are picked second from last.
      Upstairs, your mother sighs happily at the pause. Nobody suspects a thing.

      TUESDAY
      """)
  })
}

test "with no week given, it isn't always the same one" with scenarios {
  with_tool(() => {
    var openings = Set<Text>()
    for _ in 0..4 { openings.add(run_command("").stdout) }
    expect openings.size > 1
  })
}

test "the week can begin on any day, with that day's calls" with scenarios {
  (day, interval) =
    each(("monday", 7), ("tuesday", 7), ("wednesday", 7), ("thursday", 9), ("friday", 9))
  with_tool(() => {
    run = run_command("--week 42 --day {day}")
    expect run.stdout.contains("\n{day.upper_ascii()}: ")
    expect run.stdout.contains("* on step {interval} from here, then every {interval} steps\n")
  })
}

test "a week or a day that doesn't exist is refused" with scenarios {
  with_tool(() => {
    for arguments in ["--week 0", "--week 1000", "--day sunday"] {
      run = run_command(arguments)
      expect run.exit_code == 2 and run.stdout == ""
    }
  })
}

test "--help covers the book" with scenarios {
  with_tool(() => {
    help = run_command("--help").stdout
    expect help.contains("--book FILE") and help.contains("--afresh")
  })
}

test "the short names of commands work, and so do directions in words" with scenarios {
  with_tool(() => {
    short = run_command("--week 999", input: "?\nSouth east\nu\nl\nq\nhelp\n")
    expect short == run_command("--week 999", input: "help\nse\nundo\nlook\nquit\n")
    expect short.exit_code == 0 and short.stdout.count("\nn e s w   step north") == 1
    expect short.stdout.count("* on step 6 from here") == 2
    expect short.stdout.ends_with("wonders what's wrong.\n")
  })
}

test "quit ends the game, and later lines are left alone" with scenarios {
  with_tool(() => {
    run = run_command("--week 3", input: "quit\nhelp\n")
    expect run.exit_code == 0 and run.stdout.contains("(week 3)")
    expect run.stdout.ends_with("wonders what's wrong.\n")
  })
}

test "the end of the input ends the game" with scenarios {
  with_tool(() => {
    run = run_command("", input: "look")
    expect run.exit_code == 0 and run.stdout.count("Coming  ") == 2
  })
}
