// What comes of a line of steps. Only claims use this.
import ./house { House }
import ./walk { Move, State }

pub type Ending =
  | indoors  // Every step was taken.
  | blocked
  | wrong
  | outside

pub spec data Walked {
  ending: Ending,
  state: State,
  trail: List<State>,  // The state before each step that was taken.
}

// Takes the moves in turn, as far as a wall, a wrong note or the way out.
pub spec fn walked(house: House, from: State, moves: [Move]) -> Walked {
  if moves.size == 0 { return Walked { ending: :indoors, state: from, trail: [] } }
  taken = try_step(house, from, moves[0])
    else return Walked { ending: :blocked, state: from, trail: [] }
  if taken.outcome is :wrong {
    return Walked { ending: :wrong, state: taken.state, trail: [from] }
  }

  if taken.outcome is :outside {
    return Walked { ending: :outside, state: taken.state, trail: [from] }
  }

  rest = walked(house, taken.state, moves[1..])
  Walked { ..rest, trail: [from] + rest.trail }
}

// The moves lead outside, with no wrong note on the way.
pub spec fn escapes(house: House, from: State, moves: [Move]) -> Bool {
  walked(house, from, moves).ending is :outside
}

// There's a quiet way out from here.
pub spec fn can_escape(house: House, from: State) -> Bool {
  any moves: List<Move> { escapes(house, from, moves) }
}

// The moves are a quiet way out, and none is shorter.
pub spec fn is_shortest_way(house: House, from: State, moves: [Move]) -> Bool {
  escapes(house, from, moves) and every other: List<Move> {
    if escapes(house, from, other) { moves.size <= other.size }
  }
}

// One of the steps that are taken goes back to the start of a bar.
pub spec fn goes_back(house: House, from: State, moves: [Move]) -> Bool {
  if moves.size == 0 { return false }
  taken = try_step(house, from, moves[0]) else return false
  if taken.outcome is :wrong | :outside { return false }
  taken.outcome is :again or goes_back(house, taken.state, moves[1..])
}

pub spec fn try_step(house: House, from: State, move: Move) -> walk.Step? {
  if house.piece.has_place(from.place) { walk.step(house, from, move) } else { none }
}

pub spec data Trace {
  state: State,
  past: List<State>,  // The state before each step since the last wrong note.
  wrong_steps: Int,   // How many of the steps were wrong notes.
}

// Where these steps lead from the stool, wrong ones too. It's none if one of them can't be taken.
pub spec fn traced(house: House, moves: [Move]) -> Trace? {
  claim if result is some(trace) { trace.wrong_steps >= 0 }

  last = moves.last() else return Trace { state: walk.start(house), past: [], wrong_steps: 0 }
  before = try traced(house, moves[..moves.size - 1])
  taken = try try_step(house, before.state, last)
  if taken.outcome is :wrong {
    return Trace { state: taken.state, past: [], wrong_steps: before.wrong_steps + 1 }
  }

  Trace { ..before, state: taken.state, past: before.past + [before.state] }
}

// Steps that can all be taken can be taken part of the way, with no more wrong notes.
pub proof fn traces_part(house: House, moves: [Move], count: Int) {
  require 0 <= count <= moves.size
  decreases moves.size
  claim if traced(house, moves) is some(whole) {
    traced(house, moves[..count]) is some(begun) and begun.wrong_steps <= whole.wrong_steps
  }

  if count < moves.size { traces_part(house, moves[..moves.size - 1], count) }
}

// After steps with no wrong note, any way out from there is a way out from the stool.
pub proof fn leads_on(house: House, moves: [Move], rest: [Move]) {
  decreases moves.size
  claim if traced(house, moves) is some(trace)
      and trace.wrong_steps == 0
      and escapes(house, trace.state, rest) {
    escapes(house, walk.start(house), moves + rest)
  }

  if moves.last() is some(last) { leads_on(house, moves[..moves.size - 1], [last] + rest) }
}
