import ./player { advised_steps, advised_undo }
import ./story

test "steps can be letters or words, in either case" {
  expect parse(each("nre", " N  RE ", "north r east"))
    == :walk([Move { direction: :north }, Move { direction: :east, intent: :go_back }])
}

test "a line with a slip in it is no walk at all" {
  expect parse(each("eex", "er", "r", "rre", "e é", "northh", "e quit")) == :unknown
}

expect parse("") == :look and parse("QUIT") == :quit and parse("?") == :help

test "a walk reads back as it's spelled" (first: Move, rest: List<Move>) {
  moves = [first] + rest
  expect parse(moves.map(move => move.spelling()).join("")) == :walk(moves)
}

expect parse("undo") == :undo(1) and parse("uuu") == :undo(3) and parse("ue") == :unknown

test parse {
  "look"  => :look
  "l"     => :look
  "u"     => :undo(1)
  "stool" => :stool
  "chalk" => :chalk
  "back"  => :back
  "hint"  => :hint
  "book"  => :book
  "help"  => :help
  "h"     => :help
  "q"     => :quit
}

expect parse("  CHALK ") == :chalk and parse("Back") == :back

test "chalk and back have to be alone on their line" {
  word = each("chalk", "back")
  expect parse(each("{word} 2", "{word} here", "{word}.", "e {word}", "{word} {word}")) == :unknown
}

test "any other letter spoils a line of steps, wherever it comes" {
  slip = each("abcdfghijklmopqtuvxyz0-".char_list())
  expect parse(each("{slip}ee", "e{slip}e", "ee{slip}", "e {slip}")) == :unknown
}

test "a line of steps may end in one full stop, with or without spaces around it" {
  steps = each("e", "nre", "North r EAST")
  expect parse("{steps}{each(".", " .", ". ", "  .  ")}") == parse(steps)
}

test "any other full stop spoils a line" {
  expect parse(each(".", " . ", "e..", "e. .", ".ee", "e.e", "e. e", "r.", "er.")) == :unknown
}

expect ["stool.", "hint.", "l.", "q.", "u."].all(line => parse(line) == :unknown)

expect "abcdfgijkmoptvxyz".chars.all(letter => parse("{letter}") == :unknown)

test "undo with a number is that many letters u, however it's spaced or capitalized" {
  count = each(1, 2, 10, 1000)
  line = each(
    "undo {count}",
    "undo {count} step",
    "undo {count} steps",
    "  Undo   {count}  STEPS ",
    "undo {count}.",
    "undo {count} step.",
    "Undo {count} steps. ",
    "undo {count} steps .",
    "undo {"0".repeat(30)}{count}",
  )

  expect parse(line) == parse("u".repeat(count))
}

test "undo takes nothing else" {
  rest = each("0", "00 steps", "-1", "+2", "three", "2 e", "1,200", "2.0", "2 3", "2steps", "steps")
  expect parse("undo {rest}") == :unknown
}

test "undo takes only one full stop, at the end, and only with a number" {
  expect parse(each("undo.", "undo .", "undo 0.", "undo 2..", "undo 2. steps", "uu.")) == :unknown
}

expect ["undo2", "undone 2", "u 2", "undo 2 steps e", "undo ２"].all(
  line => parse(line) == :unknown
)

type Count = Size where it >= 1

test "a hint to undo reads back as that many steps, however many" (count: Count) {
  hint = story.hint(:stuck(:undo(count)))
  advice = advised_undo(hint) else panic("there's no advice")
  expect parse(advice.trim_suffix(".")) == :undo(count)
  expect parse(advice) == :undo(count)
}

test "a hint's steps read back as she gives them" (first: Move, rest: List<Move>) {
  moves = [first] + rest
  hint = story.hint(:steps(moves))
  advice = advised_steps(hint) else panic("there's no advice")
  expect parse(advice) == :walk(moves)
}
