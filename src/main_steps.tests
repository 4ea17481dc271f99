// Steps, wrong notes and Mother, through the real main.
import server/scenarios { run_command }
import ./main { not_understood, replies, screen_of, with_tool }
import ./week_42 { friday_way, monday_way }

const hopeless = """
  "From the top!" Footsteps on the stairs.
  There's no quiet way on from here. Type stool to begin again from the piano.
   ┌
  """

test "a hint's steps can be typed back with their full stop" with scenarios {
  with_tool(() => {
    said = replies("--week 42", ["hint", "e e n e.", ".", "e..", "e.e", "stool.", " East E . "])
    plain = replies("--week 42", ["eene", "ee"])
    expect said[1].contains("I always went e e n e.") and said[2] == plain[1]
    for reply in said[3..7] { expect reply == not_understood + screen_of(said[2]) }

    expect said[7] == plain[2]
  })
}

test "a long line of steps keeps its remarks when it ends in a bump" with scenarios {
  with_tool(() => {
    reply = replies("--week 42 --day wednesday", ["enseeneseseeeeeesensesswwrswwwe"])[1]
    expect reply.starts_with("""
      Mother: "That's it, dear. Slowly, and get it right."
      Under the window: "ARE YOU COMING OR WHAT?"
      The dining room, where the hall was. The table is laid for last Sunday.
      Mother: "Lovely, dear. Such a woody tone."
      The chapel. You didn't know that you had a chapel.
      Something is in the way. You stop short, without a sound.
       ┌
      """)
    expect reply.contains("&  the cat") and reply.ends_with("suspecting nothing")
  })
}

test "a loose board can be wrong on its first note or on its second" with scenarios {
  with_tool(() => {
    lines: List<Str> = ["eseneseeeenene", "stool", "eseneseeeeneeserseeeneeeseneesseswsw"]
    said = replies("--week 42 --day thursday", lines)
    expect said[1].contains("\nThe loose board clatters D D, with the tune at F.\n{hopeless}")
    expect said[1].contains("The long gallery.") and not said[3].contains("The long gallery.")
    expect said[3].contains("""
      The spinet room. There's a tide mark, and a small crab.
      The loose board clatters F F, with the tune at F and then E.
      "From the top! I shan't tell you again." More footsteps, right to the bottom.
      There's no quiet way on from here. Type stool to begin again from the piano.
      """)
    expect said[3].contains("\nComing  * | C C G G | A A G | F * F E E | D D C | G G * F F | E\n")
  })
}

test "a slip with no quiet way on says so once, between the shout and the map" with scenarios {
  with_tool(() => {
    said = replies("--week 42 --day friday", ["eneeesse", "look", "hint"])
    expect said[1].contains(hopeless) and not said[1].contains("Every step from here")
    expect not said[2].contains("no quiet way") and not said[3].contains("no quiet way")
    expect said[3].contains("Hopeless from there.")
  })
}

test "a hopeless slip can have both warnings, and one with a way on has neither" with scenarios {
  with_tool(() => {
    said = replies("--week 42", ["eeneesss", "stool", "en"])
    expect said[1].contains(hopeless)
    expect said[1].ends_with("listening\nEvery step from here would give you away. Try stool.")
    expect said[3].contains("right to the bottom.\n ┌") and said[3].ends_with("will do it")
  })
}

test "Mother remembers catching the pupil, upstairs and at the way out" with scenarios {
  with_tool(() => {
    run = run_command("--week 42", input: "s\nstool\ns\nstool\ns\n{monday_way}\n")
    (_, some(caught)) = run.stdout.cut_text("marched back") else panic("she never came in")
    (monday, some(tuesday)) = caught.cut_text("TUESDAY") else panic("Monday never ended")
    expect monday.contains("\nMother  upstairs, with her door open\n")
    expect monday.ends_with("\nBut after 3 wrong notes, there will be questions at supper.\n\n")
    expect tuesday.ends_with("\nMother  upstairs, suspecting nothing\n")
  })
}

test "the wrong notes before and after being caught are counted together" with scenarios {
  with_tool(() => {
    slips = "ee\nstool\nee\nstool\ns\nen\nundo\nstool\nee\nstool\n"
    run = run_command("--week 42 --day friday", input: slips + friday_way)
    (_, some(caught)) = run.stdout.cut_text("marched back") else panic("she never came in")
    expect caught.count("\nMother  upstairs, with her door open\n") == 4
    expect caught.count("\nMother  on the stairs, listening\n") == 2
    expect caught.contains("""
      But after 4 wrong notes, there will be questions at supper.

      SATURDAY: Miss Pym's report
        Brahms's Lullaby   4 wrong notes
      """)
  })
}
