// The player that the tests share. It goes only by what's printed, and uses none of the game's
// code.

// Returns the steps that Maud gives in this reply, such as "e e re e.", full stop and all.
pub fn advised_steps(reply: Str) -> Str? { rest_of_hint(reply, "I always went ") }

// Returns her advice to undo, such as "Undo 3 steps.".
pub fn advised_undo(reply: Str) -> Str? { rest_of_hint(reply, "Not that way, child. ") }

fn rest_of_hint(reply: Str, opening: Str) -> Str? {
  rest = try reply.cut_text(opening).1
  rest.cut('"').0
}
