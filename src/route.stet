// What comes of a line of steps. Only claims use this.
import ./house { House }
import ./walk { Move, State }

pub type Ending =
  | indoors  // Every step was taken.
  | blocked
  | wrong
  | outside

pub spec data Walked {
  ending: Ending,
  state: State,
  trail: List<State>,  // The state before each step that was taken.
}

// Takes the moves in turn, as far as a wall, a wrong note or the way out.
pub spec fn walked(house: House, from: State, moves: [Move]) -> Walked {
  if moves.size == 0 { return Walked { ending: :indoors, state: from, trail: [] } }
  taken = try_step(house, from, moves[0])
    else return Walked { ending: :blocked, state: from, trail: [] }
  if taken.outcome is :wrong {
    return Walked { ending: :wrong, state: taken.state, trail: [from] }
  }

  if taken.outcome is :outside {
    return Walked { ending: :outside, state: taken.state, trail: [from] }
  }

  rest = walked(house, taken.state, moves[1..])
  Walked { ..rest, trail: [from] + rest.trail }
}

// The moves lead outside, with no wrong note on the way.
pub spec fn escapes(house: House, from: State, moves: [Move]) -> Bool {
  walked(house, from, moves).ending is :outside
}

// One of the steps that are taken goes back to the start of a bar.
pub spec fn goes_back(house: House, from: State, moves: [Move]) -> Bool {
  if moves.size == 0 { return false }
  taken = try_step(house, from, moves[0]) else return false
  if taken.outcome is :wrong | :outside { return false }
  taken.outcome is :again or goes_back(house, taken.state, moves[1..])
}

pub spec fn try_step(house: House, from: State, move: Move) -> walk.Step? {
  if house.piece.has_place(from.place) { walk.step(house, from, move) } else { none }
}
