// The player that the tests share. It goes only by what's printed, and uses none of the game's
// code.

pub type Way = n | e | s | w

pub data Step { way: Way, goes_back: Bool = false }

pub fn Step.spelling(self) -> Text { "{if @goes_back { "r" } else { "" }}{@way.name}" }

// Following Maud takes the player deep into the house, past the cat and on to the next day. The
// other turns can then try anything there.
pub type Turn =
  | follow_maud(hints: Hints)
  | stray(Step, twice: Bool)
  | slip  // This goes round in a ring, which is almost sure to bring a wrong note.
  | undo(steps: Undone)
  | stool
  | chalk
  | back
  | hint
  | book

// A hint gives four steps, so this is about enough for the longest way out.
type Hints = Int where 0 <= it <= 20
type Undone = Int where 1 <= it <= 8

// Hands each line to `type_line`, which returns the game's reply. Stops at Saturday's report.
pub fn play(turns: [Turn], type_line: fn(Str) -> Text) {
  for turn in turns {
    for line in lines_of(turn) {
      var reply = type_line(line)
      if turn is :follow_maud(_) { reply = type_line(obeying(reply)) }
      if reply.contains("SATURDAY") { return }
    }
  }
}

fn lines_of(turn: Turn) -> List<Text> {
  match turn {
    :follow_maud(hints) => List.filled(hints, Text("hint"))
    :stray(step, twice) => [
      if twice { "{step.spelling()} {step.spelling()}" } else { step.spelling() },
    ]
    :slip => ["n e s w", "s w n e"]
    :undo(steps) => ["undo {steps}"]
    :stool => ["stool"]
    :chalk => ["chalk"]
    :back => ["back"]
    :hint => ["hint"]
    :book => ["book"]
  }
}

// Returns the line that does as this hint says.
pub fn obeying(hint: Str) -> Str {
  if advised_steps(hint) is some(steps) { return steps }
  if advised_undo(hint) is some(undo) { return undo }
  if hint.contains("Back to your chalk") { "back" } else { "stool" }
}

// Reads a line such as "e re n.". Returns none if it's some other command.
pub fn steps_in(line: Str) -> List<Step>? {
  var steps = List<Step>()
  for word in line.trim_suffix(".").words() {
    way = try Way.from_name(word.trim_prefix("r"))
    steps.push(Step { way, goes_back: word.starts_with("r") })
  }

  steps
}

// Returns the steps that Maud gives in this reply, such as "e e re e.", full stop and all.
pub fn advised_steps(reply: Str) -> Str? { rest_of_hint(reply, "I always went ") }

// Returns her advice to undo, such as "Undo 3 steps.".
pub fn advised_undo(reply: Str) -> Str? { rest_of_hint(reply, "Not that way, child. ") }

fn rest_of_hint(reply: Str, opening: Str) -> Str? {
  rest = try reply.cut_text(opening).1
  rest.cut('"').0
}
