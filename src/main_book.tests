// What the practice book remembers from one start to the next, through the real main.
import server/scenarios { run_command, write_file }
import ./main { expect_refusal, practice, replies, screen_of, with_tool }
import ./week_42 { friday_way, monday_way, tuesday_way, wednesday_to_cat }

const found_place = "\nYou find your place in the practice book.\n ┌"

test "a book keeps my place and my bests from one start to the next" with scenarios {
  with_tool(() => {
    first = practice("--week 42", ["book", "eenee", "hint", "quit"])
    expect first.contains("\n\nNothing in the book yet.\n ┌") and not first.contains(found_place)

    second = practice("", ["undo 2 steps.", monday_way[3..], "book", "sn"])
    expect second.contains("Row\"{found_place}") and second.contains("* on step 2 from here")
    expect second.contains("\n\nMother: \"You always did have trouble with that bar.\"\n")
    expect second.contains("a thing.\nToday: 19 steps (Maud 19), 0 wrong notes, 1 hint\n\nTUESDAY")
    expect second.contains("\n\nWeek 42 Monday: 19 steps (Maud 19), 0 wrong notes, 1 hint\n ┌")

    third = practice("--week 42 --day tuesday", [
      "undo 1",
      "seeneseensneesnsnnssnsnneeeesssseswwwsswwnwnwswwwwww",
      "seee",
      "stool",
      "enseeneseseeenseersneeneswneesssswwwwwwswswwwwwwww",
      "esnsnsnsnesensnsnnssnsnseeeeneeserseeeneeeseneessnsesesswwwwnwwwwwwswwwwwwwwnwwwsw",
      "hint",
      "hint",
      friday_way,
    ])
    expect third.contains("on the stairs, listening\n\nThere's no more to take back.")
    expect third.contains("supper.\nToday: 54 steps (Maud 40), 1 wrong note, 0 hints\n")
    expect third.contains("""
      Today: 78 steps (Maud 78), 0 wrong notes, 2 hints

      SATURDAY: Miss Pym's report
        Lightly Row        flawless
        London Bridge      1 wrong note
        Ode to Joy         1 wrong note
        Twinkle, Twinkle   flawless
        Brahms's Lullaby   flawless
      """)

    again =
      practice("--week 42", ["w", monday_way, "sn", "stool", "sn", "stool", "sn", tuesday_way])
    expect not again.contains(found_place) and again.contains("0 hints, gold star\n\nTUESDAY")
    expect again.contains("\nToday: 40 steps (Maud 40), 3 wrong notes, 0 hints\n")

    afresh = practice("--week 7 --afresh", ["eneeewewewewesnssnsnnsseeeeesenne", "book"])
    expect not afresh.contains(found_place) and afresh.contains("""
      Week 7 Monday: 33 steps (Maud 19), 0 wrong notes, 0 hints
      Week 42 Monday: 19 steps (Maud 19), 0 wrong notes, 0 hints, gold star
      Week 42 Tuesday: 54 steps (Maud 40), 1 wrong note, 0 hints
      Week 42 Wednesday: 49 steps (Maud 49), 1 wrong note, 0 hints
      Week 42 Thursday: 81 steps (Maud 63), 0 wrong notes, 0 hints
      Week 42 Friday: 78 steps (Maud 78), 0 wrong notes, 2 hints
       ┌
      """)
  })
}

test "an empty file is a new book, and a week's bests outlast its report" with scenarios {
  with_tool(() => {
    write_file("mine", "")
    friday = practice("--week 999 --day friday", [
      "eneseneseeneennnnnwwwwnwswswsswnwsssessseeneseeeeeeeeeseneeeewnenenwwwnwwwwwswnn",
      "look",
    ])
    expect friday.ends_with("""
      Today: 78 steps (Maud 78), 0 wrong notes, 0 hints, gold star

      SATURDAY: Miss Pym's report
        Brahms's Lullaby   flawless
      "Your mother tells me it was perfect. Odd, since you can't find middle C."
      She watches you cross the room, and hums along. She grew up in this house.

      """)

    again = practice("--week 999", [
      "sesneeeesensnneeeee",
      "hint",
      "enrewrssereeeeeeeesesssswwwwwwwwnwnswww",
      "book",
    ])
    expect again.contains("I always went e n re w.") and again.contains("""
      Week 999 Monday: 19 steps (Maud 19), 0 wrong notes, 0 hints, gold star
      Week 999 Tuesday: 36 steps (Maud 36), 0 wrong notes, 1 hint
      Week 999 Friday: 78 steps (Maud 78), 0 wrong notes, 0 hints, gold star
      """)
    expect_refusal("--day tuesday --book mine", 2, "unfinished")
  })
}

test "a game that carries on opens with four lines, and then the screen" with scenarios {
  (options, lines, heading) = each(
    ("--week 42", "s\nstool\ns", `MONDAY: "Lightly Row"`),
    ("--week 42 --day wednesday", "{wednesday_to_cat}sw", `WEDNESDAY: "Ode to Joy"`),
  )
  with_tool(() => {
    left = practice(options, [lines]).split_text("\n\n").last() else panic("there's no reply")
    expect practice("", []) == """
      THE FLOORBOARDS KNOW THE TUNE (week 42)

      {heading}
      You find your place in the practice book.
      {screen_of(left)}
      """
  })
}

test "an unfinished week may be named, with its first day or today, and no other" with scenarios {
  with_tool(() => {
    _ = practice("--week 42", [monday_way, tuesday_way])
    for options in ["--week 42", "--day monday", "--day wednesday", "--week 42 --day monday"] {
      expect practice(options, []).contains("WEDNESDAY: \"Ode to Joy\"{found_place}")
    }

    for options in [
      "--week 7",
      "--day tuesday",
      "--week 42 --day friday",
      "--week 7 --day monday",
    ] {
      expect_refusal("{options} --book mine", 2, "unfinished")
    }

    _ = practice("--week 42 --day friday --afresh", [])
    expect_refusal("--day monday --book mine", 2, "unfinished")
    expect practice("", []).contains("FRIDAY: \"Brahms's Lullaby\"{found_place}")
  })
}

test "without a book, --afresh is refused and nothing is kept" with scenarios {
  with_tool(() => {
    expect_refusal("--afresh", 2, "--afresh needs --book")
    said = replies("--week 42", ["een", "book", "undo 2."])
    expect said[2].starts_with("You have no practice book. Start with --book FILE to keep one.\n ┌")
    expect said[3].contains("* on step 6 from here")
    expect not run_command("--week 42").stdout.contains(found_place)
  })
}

test "naming a week doesn't excuse a missing --book or a missing folder" with scenarios {
  with_tool(() => {
    expect_refusal("--week 42 --afresh", 2, "--afresh needs --book")
    expect_refusal("--week 42 --book nowhere/mine", 1, "can't use")
  })
}
