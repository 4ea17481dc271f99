// Finds ways out that arouse no suspicion.
import ./house { Direction, House }
import ./music { Intent }
import ./walk { Move, State }

// Whether a search may use the trick of going back to the start of a bar.
pub type Style = any_way | straight_through

// Checks that every move can be made, that none is a wrong note, and that the last leads outside.
pub fn escapes_quietly(house: House, from: State, moves: [Move]) -> Bool {
  var state = from
  for index, move in moves {
    taken = walk.step(house, state, move) else return false
    if taken.outcome is :wrong { return false }
    if taken.outcome is :outside { return index == moves.size - 1 }
    state = taken.state
  }

  false
}

// A state that the search has reached, and the move that led to it from an earlier visit.
type Visit { state: State, via: (Int, Move)? }

// Returns a shortest quiet way out, or none if there isn't one. It only asks to go back where a
// plain step wouldn't do the same.
pub fn way_out(house: House, from: State, style: Style = :any_way) -> List<Move>? {
  claim if result is some(moves) { escapes_quietly(house, from, moves) }

  moves = try search(house, from, style)
  if not escapes_quietly(house, from, moves) { panic("the search only takes quiet steps") }
  moves
}

fn search(house: House, from: State, style: Style) -> List<Move>? {
  var visits: List<Visit> = [Visit { state: from, via: none }], seen = Set.of([from]), index = 0
  while index < visits.size {
    state = visits[index].state
    for intent in Intent.all {
      for direction in Direction.all {
        move = Move { direction, intent }
        taken = walk.step(house, state, move) else continue
        if taken.outcome is :outside { return moves_to(visits, index) + [move] }
        if taken.outcome is :wrong or seen.has(taken.state) { continue }
        if taken.outcome is :again and style is :straight_through { continue }
        seen.add(taken.state)
        visits.push(Visit { state: taken.state, via: (index, move) })
      }
    }

    index += 1
  }

  none
}

fn moves_to(visits: [Visit], last: Int) -> List<Move> {
  var moves = List<Move>(), index = last
  while visits[index].via is some((earlier, move)) {
    moves.push(move)
    index = earlier
  }

  moves.reversed()
}
