// These tests run the real main on a simulated machine.
import sim
import server/scenarios {
  HostProcess, read_file, read_file_bytes, run_command, start_command, write_file,
}
import ./week_42 { friday_way, monday_dead_end, monday_way, tuesday_way, wednesday_to_cat }

fn with_tool(scene: fn()) { scenarios.run(main, autostart: false, scene) }

test "quit ends the game, and later lines are left alone" with scenarios {
  with_tool(() => {
    run = run_command("--week 3", input: "quit\nhelp\n")
    expect run.exit_code == 0 and run.stdout.contains("(week 3)")
    expect run.stdout.ends_with("wonders what's wrong.\n")
  })
}

test "the end of the input ends the game" with scenarios {
  with_tool(() => {
    run = run_command("", input: "look")
    expect run.exit_code == 0 and run.stdout.count("Coming  ") == 2
  })
}

test "a week or a day that doesn't exist is refused" with scenarios {
  with_tool(() => {
    for arguments in ["--week 0", "--week 1000", "--day sunday"] {
      run = run_command(arguments)
      expect run.exit_code == 2 and run.stdout == ""
    }
  })
}

test "week 42 is the one in the README" with scenarios {
  with_tool(() => {
    run = run_command("--week 42", input: "eenee")
    expect run.stdout.contains("""
       ┌───────────┬───────────┐   [ ] you
       │ ♫ C G E E │ D D C C D │    ♫  the keys
       │[D]G E G G │ D F D C D >    >  the way out
       │ F E G G F E E E D D A │
       │ G D D F D F G E G A G │
       │ E F A F E │ E E A G D │
       └───────────┴───────────┘
      Coming  G E E | F D D * | C D E F | G G * G | G E E | F D * D
      Again   G E E  (bar 1 from its start)
      Call    * on step 7 from here, then every 7 steps
      Mother  upstairs, suspecting nothing
      """)
    expect run.stdout.contains("E[E]│") and not run.stdout.contains("From the top")
  })
}

test "the week can begin on any day, with that day's calls" with scenarios {
  (day, interval) =
    each(("monday", 7), ("tuesday", 7), ("wednesday", 7), ("thursday", 9), ("friday", 9))
  with_tool(() => {
    run = run_command("--week 42 --day {day}")
    expect run.stdout.contains("\n{day.upper_ascii()}: ")
    expect run.stdout.contains("* on step {interval} from here, then every {interval} steps\n")
  })
}

test "with no week given, it isn't always the same one" with scenarios {
  with_tool(() => {
    var openings = Set<Text>()
    for _ in 0..4 { openings.add(run_command("").stdout) }
    expect openings.size > 1
  })
}

test "Mother remembers catching the pupil, upstairs and at the way out" with scenarios {
  with_tool(() => {
    run = run_command("--week 42", input: "s\nstool\ns\nstool\ns\n{monday_way}\n")
    (_, some(caught)) = run.stdout.cut_text("marched back") else panic("she never came in")
    (monday, some(tuesday)) = caught.cut_text("TUESDAY") else panic("Monday never ended")
    expect monday.contains("\nMother  upstairs, with her door open\n")
    expect monday.ends_with("\nBut after 3 wrong notes, there will be questions at supper.\n\n")
    expect tuesday.ends_with("\nMother  upstairs, suspecting nothing\n")
  })
}

test "the wrong notes before and after being caught are counted together" with scenarios {
  with_tool(() => {
    slips = "ee\nstool\nee\nstool\ns\nen\nundo\nstool\nee\nstool\n"
    run = run_command("--week 42 --day friday", input: slips + friday_way)
    (_, some(caught)) = run.stdout.cut_text("marched back") else panic("she never came in")
    expect caught.count("\nMother  upstairs, with her door open\n") == 4
    expect caught.count("\nMother  on the stairs, listening\n") == 2
    expect caught.contains("""
      But after 4 wrong notes, there will be questions at supper.

      SATURDAY: Miss Pym's report
        Brahms's Lullaby   4 wrong notes
      """)
  })
}

// Returns the reply to each of these lines, with the opening first.
fn replies(arguments: Str, lines: [Str]) -> List<Text> {
  run = run_command(arguments, input: lines.join("\n"))
  expect run.exit_code == 0
  run.stdout.trim_end().split_text("\n\n").list().last_items(lines.size + 1).map(each => Text(each))
}

test "a hint to undo can be typed back" with scenarios {
  with_tool(() => {
    said = replies("--week 42 --day tuesday", ["seesnw", "hint", "undo 3", "hint"])
    expect said[2].contains("Undo 3 steps.")
    expect said[3] == replies("--week 42 --day tuesday", ["seesnw", "uuu"])[2]
    expect said[4].contains("I always went n e e e.")
  })
}

test "so can a hint to undo more than a thousand steps" with scenarios {
  with_tool(() => {
    dead_end = monday_dead_end + "ns".repeat(600)
    said = replies("--week 42", [dead_end, "hint", "Undo 1201 steps", "hint"])
    expect said[2].contains("Undo 1201 steps.") and said[4].contains("I always went")
  })
}

test "a hint's steps can be typed back with their full stop" with scenarios {
  with_tool(() => {
    said = replies("--week 42", ["hint", "e e n e.", ".", "e..", "e.e", "stool.", " East E . "])
    plain = replies("--week 42", ["eene", "ee"])
    expect said[1].contains("I always went e e n e.") and said[2] == plain[1]
    for reply in said[3..7] {
      expect reply
        == "Step with n, e, s or w, or type help. Nothing has moved.\n{screen_of(said[2])}"
    }

    expect said[7] == plain[2]
  })
}

test "undo takes any number from 1 up, and replies as that many letters u do" with scenarios {
  with_tool(() => {
    lines: List<Str> = [
      "eenee",
      "  Undo   2  Steps ",
      "undo 1 step",
      "undo 99999999999999999999999999",
    ]
    said = replies("--week 42", lines)
    expect said == replies("--week 42", ["eenee", "uu", "u", "uuuuuuuu"])
    expect said[2].contains("♫ C[G]E E") and said[3].contains("D G[E]G G")
    expect said[4].starts_with("There's no more to take back.") and said[4].contains("[D]G E G G")
  })
}

test "undo with a number stops at a wrong note" with scenarios {
  with_tool(() => {
    last = replies("--week 42", ["en", "e", "undo 2"])[3]
    expect last.starts_with("There's no more to take back.") and last.contains("♫[C]G E E")
    expect last.ends_with("\nMother  on the stairs, listening")
  })
}

test "an undo that isn't understood moves nothing" with scenarios {
  with_tool(() => {
    lines: List<Str> = ["een", "look", "undo 0", "undo -1", "undo +2", "undo three", "undo 2 e"]
    said = replies("--week 42", lines)
    for reply in said[3..] {
      expect reply == "Step with n, e, s or w, or type help. Nothing has moved.\n{said[2]}"
    }
  })
}

const hopeless = """
  "From the top!" Footsteps on the stairs.
  There's no quiet way on from here. Type stool to begin again from the piano.
   ┌
  """

test "a slip with no quiet way on says so once, between the shout and the map" with scenarios {
  with_tool(() => {
    said = replies("--week 42 --day friday", ["eneeesse", "look", "hint"])
    expect said[1].contains(hopeless) and not said[1].contains("Every step from here")
    expect not said[2].contains("no quiet way") and not said[3].contains("no quiet way")
    expect said[3].contains("Hopeless from there.")
  })
}

test "a hopeless slip can have both warnings, and one with a way on has neither" with scenarios {
  with_tool(() => {
    said = replies("--week 42", ["eeneesss", "stool", "en"])
    expect said[1].contains(hopeless)
    expect said[1].ends_with("listening\nEvery step from here would give you away. Try stool.")
    expect said[3].contains("right to the bottom.\n ┌") and said[3].ends_with("will do it")
  })
}

const chalked = "You chalk a small cross on the floor.\n"
const tiptoed = "You tiptoe back to your chalk mark.\n"
const no_mark = "You have no chalk mark in this house. Type chalk to make one.\n"

// Returns a reply from the top of its map on.
fn screen_of(reply: Str) -> Text { reply[reply.find_bytes(" ┌") else panic("there's no map")..] }

test "back returns to the chalk mark as often as I like, and remarks carry on" with scenarios {
  with_tool(() => {
    lines: List<Str> = ["back", "een", "chalk", "back", "eesse", "back", "eesse", "back"]
    said = replies("--week 42", lines)
    marked = screen_of(said[2])
    expect said[1] == no_mark + screen_of(said[0]) and said[3] == chalked + marked
    for at in [4, 6, 8] { expect said[at] == tiptoed + marked }
    expect said[5].contains("trouble with that bar.\"\nUnder the window: \"ARE YOU COMING")
    expect said[7].contains("had this bit?\"\nUnder the window: \"WE'VE GOT A BALL")
  })
}

test "a chalk mark outlasts stool and undo, and brings back what I could undo" with scenarios {
  with_tool(() => {
    lines: List<Str> = ["eenee", "  CHALK ", "stool", "Back", "undo 2", "back", "undo 5", "undo 1"]
    said = replies("--week 42", lines)
    expect said[4] == tiptoed + screen_of(said[1]) and said[6] == said[4]
    expect said[5].contains("♫ C[G]E E") and said[7] == screen_of(said[0])
    expect said[8].starts_with("There's no more to take back.")
  })
}

test "back puts back the cat, or what was left of his music" with scenarios {
  with_tool(() => {
    lines: List<Str> = [
      wednesday_to_cat,
      "chalk",
      "sw",
      "back",
      "sw",
      "chalk",
      "stool",
      "back",
      "swww",
    ]
    said = replies("--week 42 --day wednesday", lines)
    expect said[3].starts_with("You shove Czerny") and said[4] == tiptoed + screen_of(said[1])
    expect said[5].starts_with("Czerny meets the keys") and said[5].contains("Coming  & * & & E")
    expect said[8] == tiptoed + screen_of(said[5]) and said[9].contains("Schoenberg")
  })
}

test "a new chalk mark replaces the old one, and a line with more on it does nothing"
    with scenarios {
  with_tool(() => {
    lines: List<Str> = ["chalk", "see", "chalk", "snw", "back 2", "chalk here", "back", "hint"]
    said = replies("--week 42 --day tuesday", lines)
    for reply in said[5..7] {
      expect reply
        == "Step with n, e, s or w, or type help. Nothing has moved.\n{screen_of(said[4])}"
    }

    expect said[7] == tiptoed + said[2] and said[8].contains("I always went n e e e.")
  })
}

test "getting out rubs out the chalk mark, and so does being caught" with scenarios {
  with_tool(() => {
    left = replies("--week 42", [monday_way[..18], "chalk", "stool", "back", "e", "back"])
    expect left[5].starts_with("TUESDAY") and left[6] == no_mark + screen_of(left[5])

    caught = replies("--week 42", ["ee", "chalk", "stool", "s", "stool", "s", "stool", "s", "back"])
    expect caught[8].contains("marched back") and caught[9] == no_mark + screen_of(caught[8])
  })
}

test "the shout and the hint send me to my chalk mark when that will do" with scenarios {
  with_tool(() => {
    said = replies("--week 42 --day friday", ["eneeess", "chalk", "e", "hint", "back", "hint"])
    expect said[3].contains(
      "stairs.\nThere's no quiet way on from here. Type back to return to your chalk mark.\n ┌"
    )
    expect said[4].starts_with(
      "Great-Aunt Maud's portrait murmurs: \"Hopeless from there. Back to your chalk.\"\n ┌"
    )
    expect said[6].contains("I always went s e e n.")
  })
}

test "so does a dead end, until the mark is hopeless too" with scenarios {
  with_tool(() => {
    lines: List<Str> = [
      "eeneess", "chalk", "s", "look", "undo", "chalk", "hint", "stool", "eeneesss",
    ]
    said = replies("--week 42", lines)
    for reply in said[3..6] {
      expect reply.ends_with("\nEvery step from here would give you away. Try back.")
    }

    expect said[3].contains("Type back to return")
    expect said[5].starts_with("There's no more to take back. Type stool to begin again")
    for at in [6, 7, 9] { expect said[at].ends_with("Try stool.") }
    expect said[7].contains("Back to the stool.") and said[9].contains("here. Type stool to begin")
  })
}

test "advice to undo stays, even with a good chalk mark" with scenarios {
  with_tool(() => {
    said = replies("--week 42 --day tuesday", ["se", "chalk", "w", "hint"])
    expect said[3].ends_with("Try undo.") and said[4].contains("Undo 1 step.")
  })
}

const found_place = "\nYou find your place in the practice book.\n ┌"

// Plays these lines with the book called mine, and returns all that's printed.
fn practice(options: Str, lines: [Str]) -> Text {
  run = run_command("{options} --book mine".trim(), input: lines.join("\n"))
  expect run.exit_code == 0 and run.stderr == ""
  run.stdout
}

test "a book keeps my place and my bests from one start to the next" with scenarios {
  with_tool(() => {
    first = practice("--week 42", ["book", "eenee", "hint", "quit"])
    expect first.contains("\n\nNothing in the book yet.\n ┌") and not first.contains(found_place)

    second = practice("", ["undo 2 steps.", monday_way[3..], "book", "sn"])
    expect second.contains("Row\"{found_place}") and second.contains("* on step 2 from here")
    expect second.contains("\n\nMother: \"You always did have trouble with that bar.\"\n")
    expect second.contains("a thing.\nToday: 19 steps (Maud 19), 0 wrong notes, 1 hint\n\nTUESDAY")
    expect second.contains("\n\nWeek 42 Monday: 19 steps (Maud 19), 0 wrong notes, 1 hint\n ┌")

    third = practice("--week 42 --day tuesday", [
      "undo 1",
      "seeneseensneesnsnnssnsnneeeesssseswwwsswwnwnwswwwwww",
      "seee",
      "stool",
      "enseeneseseeenseersneeneswneesssswwwwwwswswwwwwwww",
      "esnsnsnsnesensnsnnssnsnseeeeneeserseeeneeeseneessnsesesswwwwnwwwwwwswwwwwwwwnwwwsw",
      "hint",
      "hint",
      friday_way,
    ])
    expect third.contains("on the stairs, listening\n\nThere's no more to take back.")
    expect third.contains("supper.\nToday: 54 steps (Maud 40), 1 wrong note, 0 hints\n")
    expect third.contains("""
      Today: 78 steps (Maud 78), 0 wrong notes, 2 hints

      SATURDAY: Miss Pym's report
        Lightly Row        flawless
        London Bridge      1 wrong note
        Ode to Joy         1 wrong note
        Twinkle, Twinkle   flawless
        Brahms's Lullaby   flawless
      """)

    again =
      practice("--week 42", ["w", monday_way, "sn", "stool", "sn", "stool", "sn", tuesday_way])
    expect not again.contains(found_place) and again.contains("0 hints, gold star\n\nTUESDAY")
    expect again.contains("\nToday: 40 steps (Maud 40), 3 wrong notes, 0 hints\n")

    afresh = practice("--week 7 --afresh", ["eneeewewewewesnssnsnnsseeeeesenne", "book"])
    expect not afresh.contains(found_place) and afresh.contains("""
      Week 7 Monday: 33 steps (Maud 19), 0 wrong notes, 0 hints
      Week 42 Monday: 19 steps (Maud 19), 0 wrong notes, 0 hints, gold star
      Week 42 Tuesday: 54 steps (Maud 40), 1 wrong note, 0 hints
      Week 42 Wednesday: 49 steps (Maud 49), 1 wrong note, 0 hints
      Week 42 Thursday: 81 steps (Maud 63), 0 wrong notes, 0 hints
      Week 42 Friday: 78 steps (Maud 78), 0 wrong notes, 2 hints
       ┌
      """)
  })
}

test "a game that carries on opens with four lines, and then the screen" with scenarios {
  (options, lines, heading) = each(
    ("--week 42", "s\nstool\ns", `MONDAY: "Lightly Row"`),
    ("--week 42 --day wednesday", "{wednesday_to_cat}sw", `WEDNESDAY: "Ode to Joy"`),
  )
  with_tool(() => {
    left = practice(options, [lines]).split_text("\n\n").last() else panic("there's no reply")
    expect practice("", []) == """
      THE FLOORBOARDS KNOW THE TUNE (week 42)

      {heading}
      You find your place in the practice book.
      {screen_of(left)}
      """
  })
}

test "a game that carries on at a dead end still sends me to my chalk mark" with scenarios {
  with_tool(() => {
    _ = practice("--week 42", ["eeneess", "chalk", "s"])
    expect practice("", []).ends_with("Try back.\n")
  })
}

test "a book keeps my chalk mark until the week is dropped" with scenarios {
  with_tool(() => {
    marked = replies("--week 42", ["eenee"])[1]
    _ = practice("--week 42", ["eenee", "chalk", "stool"])
    expect practice("", ["back"]).ends_with("\n{tiptoed}{screen_of(marked)}\n")
    expect practice("--week 42 --afresh", ["back"]).contains(no_mark)
  })
}

// The game has to exit with this code and these words, print nothing and leave the book alone.
fn expect_refusal(options: Str, exit_code: Int, words: Str) {
  before = read_file_bytes("mine")
  run = run_command(options, input: "e\n")
  expect run.exit_code == exit_code and run.stderr.contains(words) and run.stdout == ""
  expect read_file_bytes("mine") == before
}

test "an unfinished week may be named, with its first day or today, and no other" with scenarios {
  with_tool(() => {
    _ = practice("--week 42", [monday_way, tuesday_way])
    for options in ["--week 42", "--day monday", "--day wednesday", "--week 42 --day monday"] {
      expect practice(options, []).contains("WEDNESDAY: \"Ode to Joy\"{found_place}")
    }

    for options in [
      "--week 7",
      "--day tuesday",
      "--week 42 --day friday",
      "--week 7 --day monday",
    ] {
      expect_refusal("{options} --book mine", 2, "unfinished")
    }

    _ = practice("--week 42 --day friday --afresh", [])
    expect_refusal("--day monday --book mine", 2, "unfinished")
    expect practice("", []).contains("FRIDAY: \"Brahms's Lullaby\"{found_place}")
  })
}

test "without a book, --afresh is refused and nothing is kept" with scenarios {
  with_tool(() => {
    expect_refusal("--afresh", 2, "--afresh needs --book")
    said = replies("--week 42", ["een", "book", "undo 2."])
    expect said[2].starts_with("You have no practice book. Start with --book FILE to keep one.\n ┌")
    expect said[3].contains("* on step 6 from here")
    expect not run_command("--week 42").stdout.contains(found_place)
  })
}

test "--help covers the book" with scenarios {
  with_tool(() => {
    help = run_command("--help").stdout
    expect help.contains("--book FILE") and help.contains("--afresh")
  })
}

test "something else, or a book that's cut short or damaged, is left alone" with scenarios {
  with_tool(() => {
    _ = practice("--week 42", [monday_way, "see"])
    saved = read_file_bytes("mine") else panic("nothing was saved")
    var damaged = copy saved
    damaged[saved.size - 1] ^= 1
    diary = concat(["Dear diary,\nI practiced all day.\n"])
    for contents in [diary, copy saved[..1], copy saved[..saved.size - 1], damaged] {
      write_file("mine", contents)
      expect_refusal("--book mine", 1, "not a practice book")
      expect_refusal("--week 42 --afresh --book mine", 1, "not a practice book")
    }
  })
}

test "a book that can't be read or written can't be used" with scenarios {
  with_tool(() => {
    for path in [".", "nowhere/mine", "/dev/null"] {
      expect_refusal("--book {path}", 1, "can't use")
    }

    _ = practice("--week 42", [monday_way])
    scenarios.set_disk_fault(each(scenarios.DiskFault.full, :error))
    expect_refusal("--book mine", 1, "can't use")
    expect_refusal("--book mine --afresh", 1, "can't use")
  })
}

test "a start on a disk with no locks leaves no file behind" with scenarios {
  with_tool(() => {
    scenarios.main_host().edit_disk(disk => { disk.has_flock = false })
    expect_refusal("--book mine", 1, "can't use")
  })
}

fn wait_for_screens(player: HostProcess, count: Int) {
  scenarios.wait_for(10s, () => player.stdout().count("\nMother  ") == count)
}

test "a reply that can't be saved isn't printed" with scenarios {
  with_tool(() => {
    player = start_command("--week 42 --book mine")
    wait_for_screens(player, 1)
    (opening, before) = (player.stdout(), read_file_bytes("mine"))
    scenarios.set_disk_fault(:full)
    player.type_text("s\n")
    expect player.wait_for_exit(10s) == 1 and player.stderr().contains("can't use")
    expect player.stdout() == opening and read_file_bytes("mine") == before
  })
}

test "a book that's copied back during a game stops the game, and is kept" with scenarios {
  line = each("look", "quit")
  with_tool(() => {
    _ = run_command("--week 42 --book backup", input: monday_way)
    backup = read_file_bytes("backup") else panic("nothing was saved")
    player = start_command("--week 7 --book mine")
    wait_for_screens(player, 1)
    opening = player.stdout()
    write_file("mine", backup)
    player.type_text("{line}\n")
    expect player.wait_for_exit(10s) == 1 and player.stderr().contains("can't use")
    expect player.stdout() == opening and read_file_bytes("mine") == backup
    expect practice("", ["book"]).contains("gold star")
  })
}

test "taking back a failed save doesn't write over what I've put there since" with scenarios {
  has_book = each(false, true)
  operation = each(1..=40)
  with_tool(() => {
    if has_book { _ = practice("--week 42", []) }
    before = read_file_bytes("mine") else []
    (run, has_meddled) = sim.pause_at_file_operation(
      operation,
      1m,
      () => run_command("--week 7 --afresh --book mine"),
      _ => {
        if (read_file_bytes("mine") else []) == before { return false }
        write_file("mine", "Dear diary")
        scenarios.main_host().edit_disk(disk => { disk.failing_syncs = 1 })
        true
      },
    )

    if operation == 40 { expect has_meddled is none }  // So no operation was left out.
    if has_meddled == true {
      expect read_file("mine") == "Dear diary"
    } else {
      expect run.exit_code == 0
    }
  })
}

test "a running game keeps others out, and a killed one loses nothing" with scenarios {
  with_tool(() => {
    player = start_command("--week 42 --book mine")
    for shown, line in ["s", "stool", "s", "stool", "s"] {
      wait_for_screens(player, shown + 1)
      expect_refusal("--book mine", 1, "in use")
      expect_refusal("--book ./mine --week 7 --afresh", 1, "in use")
      player.type_text("{line}\n")
    }

    wait_for_screens(player, 6)
    player.signal(:kill)
    _ = player.wait_for_exit(10s)
    next = practice("", [monday_way])
    expect next.contains("with her door open") and next.contains("But after 3 wrong notes")
  })
}

test "two games that start together lose neither's best" with scenarios {
  has_book = each(false, true)
  with_tool(() => {
    if has_book { _ = practice("--week 42", [monday_way]) }
    scenarios.check_concurrent(
      "--week 42 --day tuesday --afresh --book mine",
      "--week 42 --day friday --afresh --book mine",
      busy: ["in use"],
      first_input: tuesday_way,
      second_input: friday_way,
    )
  })
}

test "a start that fails takes nothing from a game that started meanwhile" with scenarios {
  operation = each(1..=40)
  with_tool(() => {
    (_, started) = sim.pause_at_file_operation(
      operation,
      1m,
      () => run_command("--week 7 --book mine"),
      _ => {
        rival = start_command("--week 42 --afresh --book mine")

        // This ends between two of a waiting rival's tries, so it's the first game that fails.
        _ = rival.wait_for_exit(125ms)
        scenarios.main_host().edit_disk(disk => { disk.failing_calls = [0] })
        rival
      },
    )

    if operation == 40 { expect started is none }  // So no operation was left out.
    player = started else return
    scenarios.main_host().edit_disk(disk => { disk.failing_calls = [] })
    if player.exit_code() is some(code) {
      expect code == 1 and player.stderr().contains("in use") and player.stdout() == ""
      return
    }

    player.type_text("{monday_way}\nquit\n")
    expect player.wait_for_exit(10s) == 0 and practice("", ["book"]).contains("gold star")
  })
}

test "a kill, a power cut or a failing disk leaves the old book or the new one" with scenarios {
  with_tool(() => {
    _ = practice("--week 42", [monday_way])
    scenarios.check_all_or_nothing("--week 7 --afresh --book mine")
  })
}

test "the short names of commands work, and so do directions in words" with scenarios {
  with_tool(() => {
    short = run_command("--week 999", input: "?\nSouth east\nu\nl\nq\nhelp\n")
    expect short == run_command("--week 999", input: "help\nse\nundo\nlook\nquit\n")
    expect short.exit_code == 0 and short.stdout.count("\nn e s w   step north") == 1
    expect short.stdout.count("* on step 6 from here") == 2
    expect short.stdout.ends_with("wonders what's wrong.\n")
  })
}

test "a loose board can be wrong on its first note or on its second" with scenarios {
  with_tool(() => {
    lines: List<Str> = ["eseneseeeenene", "stool", "eseneseeeeneeserseeeneeeseneesseswsw"]
    said = replies("--week 42 --day thursday", lines)
    expect said[1].contains("\nThe loose board clatters D D, with the tune at F.\n{hopeless}")
    expect said[1].contains("The long gallery.") and not said[3].contains("The long gallery.")
    expect said[3].contains("""
      The spinet room. There's a tide mark, and a small crab.
      The loose board clatters F F, with the tune at F and then E.
      "From the top! I shan't tell you again." More footsteps, right to the bottom.
      There's no quiet way on from here. Type stool to begin again from the piano.
      """)
    expect said[3].contains("\nComing  * | C C G G | A A G | F * F E E | D D C | G G * F F | E\n")
  })
}

test "a long line of steps keeps its remarks when it ends in a bump" with scenarios {
  with_tool(() => {
    reply = replies("--week 42 --day wednesday", ["enseeneseseeeeeesensesswwrswwwe"])[1]
    expect reply.starts_with("""
      Mother: "That's it, dear. Slowly, and get it right."
      Under the window: "ARE YOU COMING OR WHAT?"
      The dining room, where the hall was. The table is laid for last Sunday.
      Mother: "Lovely, dear. Such a woody tone."
      The chapel. You didn't know that you had a chapel.
      Something is in the way. You stop short, without a sound.
       ┌
      """)
    expect reply.contains("&  the cat") and reply.ends_with("suspecting nothing")
  })
}

test "an empty file is a new book, and a week's bests outlast its report" with scenarios {
  with_tool(() => {
    write_file("mine", "")
    friday = practice("--week 999 --day friday", [
      "eneseneseeneennnnnwwwwnwswswsswnwsssessseeneseeeeeeeeeseneeeewnenenwwwnwwwwwswnn",
      "look",
    ])
    expect friday.ends_with("""
      Today: 78 steps (Maud 78), 0 wrong notes, 0 hints, gold star

      SATURDAY: Miss Pym's report
        Brahms's Lullaby   flawless
      "Your mother tells me it was perfect. Odd, since you can't find middle C."
      She watches you cross the room, and hums along. She grew up in this house.

      """)

    again = practice("--week 999", [
      "sesneeeesensnneeeee",
      "hint",
      "enrewrssereeeeeeeesesssswwwwwwwwnwnswww",
      "book",
    ])
    expect again.contains("I always went e n re w.") and again.contains("""
      Week 999 Monday: 19 steps (Maud 19), 0 wrong notes, 0 hints, gold star
      Week 999 Tuesday: 36 steps (Maud 36), 0 wrong notes, 1 hint
      Week 999 Friday: 78 steps (Maud 78), 0 wrong notes, 0 hints, gold star
      """)
    expect_refusal("--day tuesday --book mine", 2, "unfinished")
  })
}

test "naming a week doesn't excuse a missing --book or a missing folder" with scenarios {
  with_tool(() => {
    expect_refusal("--week 42 --afresh", 2, "--afresh needs --book")
    expect_refusal("--week 42 --book nowhere/mine", 1, "can't use")
  })
}
