// Tunes the floorboards of a day's plan, so that it becomes a puzzle.
//
// The boards start with random notes. Then one winding route is retuned to play the piece, and any
// easier way out is spoiled. A tuning that goes badly is thrown away.
import random { Rng }
import ./days { Day }
import ./house { Direction, House, Spot, Tile }
import ./music { Intent, Note, Piece }
import ./route
import ./solver
import ./walk { Move, State }

// There are few enough weeks that every one of their houses can be tested.
pub const last_week = 999
pub type Week = Int where 1 <= it <= last_week

// How long a tuning goes on before it's quicker to begin another.
const max_route_tries = 600
const max_retunings = 60

// A week always gets the same houses.
pub fn build(week: Week, day: Day) -> House {
  // Every house has a way out that arouses no suspicion.
  claim any moves: List<Move> { solver.escapes_quietly(result, walk.start(result), moves) }
  claim is_hard(result)
  claim is_retuned(day.untuned_house(), result)

  untuned = day.untuned_house()
  var rng = random.stream(week, Int(day))
  loop {
    house = try_tuning(untuned, edit rng) else continue
    if solver.way_out(house, walk.start(house)) is not none { return house }
  }
}

// Every quiet way out goes back over a bar, and has at least as many steps as the piece has notes.
spec fn is_hard(house: House) -> Bool {
  from = walk.start(house)
  every moves: List<Move> {
    if route.escapes(house, from, moves) {
      route.goes_back(house, from, moves) and moves.size >= house.piece.bars.sum(bar => bar.size)
    }
  }
}

// The houses differ in nothing but the notes of their boards.
spec fn is_retuned(before: House, after: House) -> Bool {
  after == House { ..before, rows: after.rows }
    and after.rows.size == before.rows.size
    and (every row in 0..before.rows.size { after.rows[row].size == before.rows[row].size })
    and (every spot: Spot { is_same_kind(before.tile(spot), after.tile(spot)) })
}

spec fn is_same_kind(before: Tile, after: Tile) -> Bool {
  match before {
    :board(_) => after is :board(_)
    :loose(_) => after is :loose(_)
    else => after == before
  }
}

// Returns none if this tuning went badly.
fn try_tuning(untuned: House, edit rng: Rng) -> House? {
  claim if result is some(house) { is_hard(house) and is_retuned(untuned, house) }

  var site = Site(untuned)
  for spot in untuned.spots() {
    if untuned.tile(spot) is :board(_) | :loose(_) {
      site.retune(spot, random_note(untuned.piece, edit rng))
    }
  }

  if not site.lay_route(walk.start(site.house), none, edit rng) { return none }
  if not site.spoil_easy_ways(edit rng) { return none }
  site.house
}

// Half of the notes come from the piece, so that the route doesn't stand out.
fn random_note(piece: Piece, edit rng: Rng) -> Note {
  if rng.chance(0.5) { return Note.all[rng.below(Note.all.size)] }
  bar = piece.bars[rng.below(piece.bars.size)]
  bar[rng.below(bar.size)]
}

// Where the pupil and the cat are. That's all that matters to a walk that ignores the notes.
data Position { spot: Spot, cat: Spot? }

fn position_of(state: State) -> Position { Position { spot: state.spot, cat: state.cat } }

// A house that's being tuned.
type Site { house: House, distances: Map<Position, Int>, route: List<Spot> = [], tries: Int = 0 }

fn Site.new(take house: House) -> Site { Site { distances: distances_out(house), house } }

// Counts the steps to the way out by way of the cat, as if notes didn't matter.
fn distances_out(house: House) -> Map<Position, Int> {
  var leading_to = Map<Position, List<Position>>(), queue = Deque<(Position, Int)>()
  for spot in house.spots() {
    if house.tile(spot) is :way_out { queue.push_back((Position { spot, cat: none }, 0)) }
    if house.tile(spot) is :wall | :keys | :wardrobe(_, _) { continue }
    for cat in [house.cat, none] {
      for direction in Direction.all {
        state = State { ..walk.start(house), spot, cat }
        taken = walk.step(house, state, Move { direction }) else continue
        leading_to.get_or_insert(position_of(taken.state), []).push(position_of(state))
      }
    }
  }

  var distances = Map<Position, Int>()
  while queue.pop_front() is some((position, distance)) {
    if distances.has(position) { continue }
    distances[position] = distance
    earlier = leading_to.get(position) else continue
    for each in earlier { queue.push_back((each, distance + 1)) }
  }

  distances
}

fn Site.distance(self, state: State) -> F64 {
  F64(@distances.get(position_of(state)) else panic("no plan has a corner that's walled off"))
}

// Extends the route from `state` to the way out, without crossing itself, and tunes its boards.
// Boards that were tuned for a dead end are left as they are, and make false trails.
fn Site.lay_route(edit self, state: State, came: Direction?, edit rng: Rng) -> Bool {
  claim is_retuned(old @house, @house)

  for (direction, spot) in @ways_on(state, edit rng) {
    if @tries == max_route_tries { return false }
    @tries += 1

    is_corner = came is some(last) and last != direction
    intent: Intent = if is_corner and state.place.played >= 2 and rng.chance(0.25) {
      :go_back
    } else {
      :carry_on
    }

    if state.cover() is none { @tune_for(state, spot, intent) }

    taken = walk.step(@house, state, Move { direction, intent }) else panic("the way was clear")
    if taken.outcome is :outside { return true }
    if taken.outcome is :wrong { continue }

    @route.push(spot)
    if @lay_route(taken.state, direction, edit rng) { return true }
    _ = @route.pop()
  }

  false
}

// Lists the steps onto fresh boards, best first. The best keeps to a pace that would reach the way
// out at about the end of the piece, allowing for calls and second tries.
fn Site.ways_on(self, state: State, edit rng: Rng) -> List<(Direction, Spot)> {
  planned_steps = F64(@house.piece.note_count()) * 1.5
  wanted = @distance(walk.start(@house)) * (1.0 - F64(@route.size + 1) / planned_steps)
  var ways = List<(F64, Direction, Spot)>()
  for direction in Direction.all {
    taken = walk.step(@house, state, Move { direction }) else continue
    spot = taken.state.spot
    if @route.has(spot) or spot == @house.stool { continue }
    ways.push(((@distance(taken.state) - wanted).abs() + rng.float() * 2.5, direction, spot))
  }

  ways.sorted_by(way => way.0).map(way => (way.1, way.2))
}

fn Site.tune_for(edit self, state: State, spot: Spot, intent: Intent) {
  note = match intent {
    :carry_on => @house.piece.next_note(state.place)
    :go_back => @house.piece.again_note(state.place)
  }

  @retune(spot, note)
}

fn Site.retune(edit self, spot: Spot, note: Note) {
  claim is_retuned(old @house, @house)

  edit tile = @house.rows[spot.row][spot.column]
  if tile is :board(_) { tile = :board(note) } else if tile is :loose(_) { tile = :loose(note) }
}

// Retunes boards beside the route until no easy way is left. Returns false if one remains.
fn Site.spoil_easy_ways(edit self, edit rng: Rng) -> Bool {
  claim if result { is_hard(@house) }
  claim is_retuned(old @house, @house)

  for _ in 0..max_retunings {
    moves = easy_way(@house) else return true
    spare = heard_spots(@house, moves).filter(spot => not @route.has(spot))
    spot = rng.choice(spare) else return false
    @retune(spot, random_note(@house.piece, edit rng))
  }

  false
}

// A way is too easy if it never tries a bar again, or has fewer steps than the piece has notes.
fn easy_way(house: House) -> List<Move>? {
  claim if result is none { is_hard(house) }

  from = walk.start(house)
  if solver.way_out(house, from, :straight_through) is some(moves) { return moves }
  moves = try solver.way_out(house, from)
  if moves.size < house.piece.note_count() { moves } else { none }
}

// Lists the boards whose notes Mother would hear on this walk.
fn heard_spots(house: House, moves: [Move]) -> List<Spot> {
  var state = walk.start(house), spots = List<Spot>()
  for move in moves {
    taken = walk.step(house, state, move) else panic("the solver's moves can be made")
    if taken.outcome is :in_tune | :again { spots.push(taken.state.spot) }
    state = taken.state
  }

  spots
}
