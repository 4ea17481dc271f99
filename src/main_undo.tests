// Undo, through the real main.
import server/scenarios
import ./main { not_understood, replies, with_tool }
import ./week_42 { monday_dead_end }

test "undo takes any number from 1 up, and replies as that many letters u do" with scenarios {
  with_tool(() => {
    lines: List<Str> = [
      "eenee",
      "  Undo   2  Steps ",
      "undo 1 step",
      "undo 99999999999999999999999999",
    ]
    said = replies("--week 42", lines)
    expect said == replies("--week 42", ["eenee", "uu", "u", "uuuuuuuu"])
    expect said[2].contains("♫ C[G]E E") and said[3].contains("D G[E]G G")
    expect said[4].starts_with("There's no more to take back.") and said[4].contains("[D]G E G G")
  })
}

test "undo with a number stops at a wrong note" with scenarios {
  with_tool(() => {
    last = replies("--week 42", ["en", "e", "undo 2"])[3]
    expect last.starts_with("There's no more to take back.") and last.contains("♫[C]G E E")
    expect last.ends_with("\nMother  on the stairs, listening")
  })
}

test "an undo that isn't understood moves nothing" with scenarios {
  with_tool(() => {
    lines: List<Str> = ["een", "look", "undo 0", "undo -1", "undo +2", "undo three", "undo 2 e"]
    said = replies("--week 42", lines)
    for reply in said[3..] { expect reply == not_understood + said[2] }
  })
}

test "a hint to undo can be typed back" with scenarios {
  with_tool(() => {
    said = replies("--week 42 --day tuesday", ["seesnw", "hint", "undo 3", "hint"])
    expect said[2].contains("Undo 3 steps.")
    expect said[3] == replies("--week 42 --day tuesday", ["seesnw", "uuu"])[2]
    expect said[4].contains("I always went n e e e.")
  })
}

test "so can a hint to undo more than a thousand steps" with scenarios {
  with_tool(() => {
    dead_end = monday_dead_end + "ns".repeat(600)
    said = replies("--week 42", [dead_end, "hint", "Undo 1201 steps", "hint"])
    expect said[2].contains("Undo 1201 steps.") and said[4].contains("I always went")
  })
}
