// Why the search misses no way out, and finds a shortest one.
part of solver

// Each visit is one step beyond the one that it came from.
spec fn are_linked(visits: [Visit]) -> Bool {
  every visit in visits {
    match visit.via {
      some((earlier, _)) => 0 <= earlier < visits.size and visit.steps == visits[earlier].steps + 1
      none => visit.steps == 0
    }
  }
}

// The visits begin at `from`, and are in order of distance. Those still to be explored, from
// `index` on, are within a step of each other.
spec fn is_queue(visits: [Visit], from: State, index: Int) -> Bool {
  visits.size > 0
    and visits[0].state == from
    and visits[0].steps == 0
    and are_linked(visits)
    and (every j in 0..visits.size {
      every i in 0..j { visits[i].steps <= visits[j].steps }
    })
    and (not 0 <= index < visits.size or visits[visits.size - 1].steps <= visits[index].steps + 1)
}

spec fn is_reached(visits: [Visit], state: State, steps: Int) -> Bool {
  any visit in visits { visit.state == state and visit.steps <= steps }
}

// This move from this visit doesn't lead outside, and anywhere that it does lead has been reached.
spec fn is_tried(house: House, style: Style, visits: [Visit], at: Int, move: Move) -> Bool {
  visit = visits.get(at) else return false
  taken = route.try_step(house, visit.state, move) else return true
  if taken.outcome is :wrong or (taken.outcome is :again and style is :straight_through) {
    return true
  }

  taken.outcome is not :outside and is_reached(visits, taken.state, visit.steps + 1)
}

spec fn are_explored(house: House, style: Style, visits: [Visit], count: Int) -> Bool {
  every at in 0..count {
    every move: Move { is_tried(house, style, visits, at, move) }
  }
}

// A way out from any visit has to pass through one that's still to be explored.
proof fn passes_the_queue(
  house: House,
  style: Style,
  visits: [Visit],
  index: Int,
  at: Int,
  moves: [Move],
) {
  require 0 <= at < visits.size and 0 <= index <= visits.size
  require are_explored(house, style, visits, index)
  require every later in index..visits.size { visits[index].steps <= visits[later].steps }
  decreases moves.size
  claim if is_way(house, visits[at].state, moves, style) {
    index < visits.size and visits[index].steps < visits[at].steps + moves.size
  }

  if at < index and is_way(house, visits[at].state, moves, style) {
    if route.try_step(house, visits[at].state, moves[0]) is some(taken)
        and visits.find_where(visit => {
          visit.state == taken.state and visit.steps <= visits[at].steps + 1
        }) is some(next) {
      passes_the_queue(house, style, visits, index, next, moves[1..])
    }
  }
}
