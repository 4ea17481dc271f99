// Finds ways out that arouse no suspicion.
part solver_proof

import ./house { Direction, House }
import ./music { Intent }
import ./route
import ./walk { Move, State }

// Whether a search may use the trick of going back to the start of a bar.
pub type Style = any_way | straight_through

// Checks that every move can be made, that none is a wrong note, and that the last leads outside.
pub fn escapes_quietly(house: House, from: State, moves: [Move]) -> Bool {
  spec whole = route.walked(house, from, moves)
  claim result == (route.escapes(house, from, moves) and whole.trail.size == moves.size)

  var state = from
  for index, move in moves {
    invariant route.escapes(house, from, moves) == route.escapes(house, state, moves[index..])
    invariant whole.trail.size == index + route.walked(house, state, moves[index..]).trail.size

    taken = walk.step(house, state, move) else return false
    if taken.outcome is :wrong { return false }
    if taken.outcome is :outside { return index == moves.size - 1 }
    state = taken.state
  }

  false
}

// The moves are a quiet way out, in this style.
pub spec fn is_way(house: House, from: State, moves: [Move], style: Style) -> Bool {
  route.escapes(house, from, moves)
    and (style is :any_way or not route.goes_back(house, from, moves))
}

// Returns a shortest quiet way out, or none if there isn't one. It only asks to go back where a
// plain step wouldn't do the same.
pub fn way_out(house: House, from: State, style: Style = :any_way) -> List<Move>? {
  claim if result is some(moves) { escapes_quietly(house, from, moves) }

  // No way is missed, and none is shorter.
  claim every other: List<Move> {
    if is_way(house, from, other, style) { result is some(moves) and moves.size <= other.size }
  }

  moves = try search(house, from, style)
  if not escapes_quietly(house, from, moves) { panic("the search only takes quiet steps") }
  moves
}

// A state that the search has reached in so many steps, and the move that led to it from an
// earlier visit.
type Visit { state: State, steps: Size, via: (Int, Move)? }

// Plain steps come first, so that the search prefers them.
const all_moves: List<Move> =
  Intent.all.flat_map(intent => Direction.all.map(direction => Move { direction, intent }))

fn search(house: House, from: State, style: Style) -> List<Move>? {
  claim every other: List<Move> {
    if is_way(house, from, other, style) { result is some(moves) and moves.size <= other.size }
  }

  var visits: List<Visit> = [Visit { state: from, steps: 0, via: none }]
  var seen = Set.of([from]), index = 0
  while index < visits.size {
    // Nearer states are explored first, which is why the first way found is a shortest one.
    invariant 0 <= index <= visits.size and is_queue(visits, from, index)
    invariant every each in seen { is_reached(visits, each, visits[visits.size - 1].steps) }
    invariant are_explored(house, style, visits, index)

    state = visits[index].state
    steps = visits[index].steps + 1
    for tried, move in all_moves {
      invariant index < visits.size and is_queue(visits, from, index)
      invariant visits[index].state == state and visits[index].steps + 1 == steps
      invariant every each in seen { is_reached(visits, each, visits[visits.size - 1].steps) }
      invariant are_explored(house, style, visits, index)
      invariant every each in all_moves[..tried] { is_tried(house, style, visits, index, each) }

      taken = walk.step(house, state, move) else continue
      if taken.outcome is :outside {
        prove every other: List<Move> {
          if is_way(house, from, other, style) { steps <= other.size }
        } by {
          passes_the_queue(house, style, visits, index, 0, other)
        }

        return moves_to(visits, index) + [move]
      }

      if taken.outcome is :wrong or seen.has(taken.state) { continue }
      if taken.outcome is :again and style is :straight_through { continue }
      seen.add(taken.state)
      visits.push(Visit { state: taken.state, steps, via: (index, move) })
    }

    index += 1
  }

  prove every other: List<Move> { not is_way(house, from, other, style) } by {
    passes_the_queue(house, style, visits, index, 0, other)
  }

  none
}

fn moves_to(visits: [Visit], last: Int) -> List<Move> {
  proved require are_linked(visits) and 0 <= last < visits.size
  claim result.size == visits[last].steps

  var moves = List<Move>(), index = last
  while visits[index].via is some((earlier, move)) {
    invariant 0 <= index < visits.size and moves.size + visits[index].steps == visits[last].steps

    moves.push(move)
    index = earlier
  }

  moves.reversed()
}
