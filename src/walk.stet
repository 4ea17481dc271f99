// The rules of a single step: where it lands, and what Mother makes of it.
import ./house { Direction, House, Spot, Tile }
import ./music { Intent, Note, Piece, Place }

// How many steps the cat's modern music lasts, after the one that shoves it.
pub const spell = 5

// 1 means that the friends will call during the very next step.
type Countdown = Int where it >= 1

// All that a step can change, apart from Mother's suspicion.
pub data State {
  spot: Spot,
  place: Place,
  steps_to_call: Countdown,
  cat: Spot?,              // This is none once the cat has been shoved.
  modern_steps: Size = 0,  // What's left of the spell.
}

pub data Move { direction: Direction, intent: Intent = :carry_on }

// Returns the move as a player would type it.
pub fn Move.spelling(self) -> Text {
  if @intent is :go_back { "r{@direction.letter}" } else { @direction.letter }
}

pub type Outcome =
  | in_tune  // The step carried on with the piece.
  | again    // It went back to the start of the bar.
  | wrong
  | drowned  // The friends called over it.
  | shoved   // It shoved the cat onto the keys.
  | modern   // The cat played over it.
  | outside

pub data Step { state: State, outcome: Outcome }

pub fn start(house: House) -> State {
  claim result.spot == house.stool and result.cat == house.cat
  claim result.place.bar == 0 and result.place.played == 0
  claim result.steps_to_call == house.call_interval and result.modern_steps == 0

  State { spot: house.stool, place: music.top, steps_to_call: house.call_interval, cat: house.cat }
}

// Returns where a step in this direction would end, or none if something is in the way. The cat
// only gives way if there are keys behind it.
pub fn landing(house: House, state: State, direction: Direction) -> Spot? {
  spec target = match house.tile(state.spot.toward(direction)) {
    :wardrobe(_, twin) => twin.toward(direction)
    else => state.spot.toward(direction)
  }

  // Nobody ends up in a wall, a piano or a wardrobe, or beyond the drawing.
  claim if result is some(spot) {
    spot == target and house.has(spot) and is_floor(house.tile(spot))
  }

  // Only the cat can keep the pupil off a piece of floor.
  claim if is_floor(house.tile(target)) {
    (result is none) == (state.cat == target and house.tile(target.toward(direction)) != :keys)
  }

  ahead = state.spot.toward(direction)
  spot = if house.tile(ahead) is :wardrobe(_, twin) { twin.toward(direction) } else { ahead }
  if state.cat == spot and house.tile(spot.toward(direction)) is not :keys { return none }
  match house.tile(spot) {
    :wall | :keys | :wardrobe(_, _) => none
    :way_out | :board(_) | :loose(_) | :rug => spot
  }
}

spec fn is_floor(tile: Tile) -> Bool { tile is :board(_) | :loose(_) | :rug | :way_out }

// Returns what hides the next step from Mother, if anything does.
pub fn State.cover(self) -> Outcome? {
  if @steps_to_call == 1 { :drowned } else if @modern_steps > 0 { :modern } else { none }
}

// Returns the state once the time for one step has passed.
pub fn State.ticked(self, house: House) -> State {
  State {
    ..self,
    steps_to_call: if @steps_to_call == 1 { house.call_interval } else { @steps_to_call - 1 },
    modern_steps: if @modern_steps > 0 { @modern_steps - 1 } else { 0 },
  }
}

// Returns none if something is in the way.
pub fn step(house: House, state: State, move: Move) -> Step? {
  require house.piece.has_place(state.place)
  claim (result is none) == (landing(house, state, move.direction) is none)
  claim if result is some(taken) {
    tile = house.tile(taken.state.spot)
    is_call = state.steps_to_call == 1

    house.piece.has_place(taken.state.place)
      and taken.state.spot == landing(house, state, move.direction)
      and (taken.outcome is :outside) == (tile is :way_out)
      and taken.state.steps_to_call
        == (if is_call { house.call_interval } else { state.steps_to_call - 1 })
  }

  // Mother objects to exactly what she can hear and doesn't belong, and that includes silence.
  claim if result is some(taken) and taken.outcome is not :outside {
    spot = taken.state.spot
    (taken.outcome is :wrong)
      == (is_heard(state, spot) and not belongs(house.piece, state.place, house.tile(spot)))
  }

  claim if result is some(taken) and taken.outcome is :wrong { taken.state.place == music.top }

  // A right note moves the tune along just as it would on the piano.
  claim if result is some(taken)
      and is_heard(state, taken.state.spot)
      and house.tile(taken.state.spot) is :board(note) {
    taken.outcome is :wrong
      or taken.state.place == house.piece.follow(state.place, note, move.intent)
  }

  // A loose board moves it along as two ordinary boards would, and an `r` is for the first.
  claim if result is some(taken)
      and is_heard(state, taken.state.spot)
      and house.tile(taken.state.spot) is :loose(note)
      and house.piece.follow(state.place, note, move.intent) is some(halfway) {
    taken.outcome is :wrong or taken.state.place == house.piece.follow(halfway, note, :carry_on)
  }

  // A right step is in tune if it carries straight on, and otherwise it's a second try.
  claim if result is some(taken) and taken.outcome is not :outside | :wrong {
    spot = taken.state.spot
    taken.outcome
      == if state.cat == spot {
        :shoved
      } else if state.steps_to_call == 1 {
        :drowned
      } else if state.modern_steps > 0 {
        :modern
      } else if carries_on(house.piece, state.place, house.tile(spot), move.intent) {
        :in_tune
      } else {
        :again
      }
  }

  // The tune waits for a step that she doesn't hear.
  claim if result is some(taken) and not is_heard(state, taken.state.spot) {
    taken.state.place == state.place
  }

  // Only a shove starts a spell. It runs down a step at a time, and the cat can't be used again.
  claim if result is some(taken) and taken.outcome is not :outside {
    if state.cat == taken.state.spot {
      taken.state.modern_steps == spell and taken.state.cat is none
    } else {
      taken.state.modern_steps == max(state.modern_steps - 1, 0) and taken.state.cat == state.cat
    }
  }

  spot = try landing(house, state, move.direction)
  moved = State { ..state.ticked(house), spot }
  tile = house.tile(spot)
  if tile is :way_out { return Step { state: moved, outcome: :outside } }
  if state.cat == spot {
    return Step { state: State { ..moved, cat: none, modern_steps: spell }, outcome: :shoved }
  }

  if state.cover() is some(outcome) { return Step { state: moved, outcome } }

  (place, outcome) = listen(house.piece, state.place, tile, move.intent) else (music.top, :wrong)
  Step { state: State { ..moved, place }, outcome }
}

// Follows the piece through the sound of one tile. Returns none if Mother would object.
fn listen(piece: Piece, from: Place, tile: Tile, intent: Intent) -> (Place, Outcome)? {
  require piece.has_place(from)

  (note, times) = match tile {
    :board(note) => (note, 1)
    :loose(note) => (note, 2)
    else => return none
  }

  first = try piece.follow(from, note, intent)
  var place = first, is_straight_on = first == piece.after(from)
  if times == 2 {
    place = try piece.follow(first, note, :carry_on)
    is_straight_on = is_straight_on and place == piece.after(first)
  }

  (place, if is_straight_on { :in_tune } else { :again })
}

// Neither the friends nor the cat hide a step onto this spot.
spec fn is_heard(state: State, spot: Spot) -> Bool {
  state.steps_to_call != 1 and state.modern_steps == 0 and state.cat != spot
}

// Each note that the tile sounds is the next one of the piece, or the first of the current bar.
spec fn belongs(piece: Piece, place: Place, tile: Tile) -> Bool {
  if not piece.has_place(place) { return false }
  first = piece.bars[place.bar][0]
  next = piece.after(place)
  match tile {
    :board(note) => note == first or note == piece.next_note(place)
    :loose(note) => note == first
      or (note == piece.next_note(place)
        and (note == piece.next_note(next) or note == piece.bars[next.bar][0]))
    else => false
  }
}

// The tile sounds just the coming notes, and the pupil doesn't take them for the start of the bar.
spec fn carries_on(piece: Piece, place: Place, tile: Tile, intent: Intent) -> Bool {
  if not piece.has_place(place) { return false }
  note = piece.next_note(place)
  next = piece.after(place)
  asks_to_go_back = intent is :go_back and note == piece.bars[place.bar][0]
  if asks_to_go_back and (next.bar != place.bar or next.played != 1) { return false }
  tile == :board(note) or (tile == :loose(note) and note == piece.next_note(next))
}

// What a coming step has to sound like.
pub type Beat = note(Note, starts_bar: Bool) | hidden(Outcome)

// Returns the next `count` steps of a pupil who plays straight on, one note to a step.
pub fn forecast(house: House, from: State, count: Size) -> List<Beat> {
  require house.piece.has_place(from.place)
  claim result.size == count
  claim every index in 0..count { is_beat(house, from, index, result[index]) }

  var beats = List<Beat>(), state = from
  for done in 0..count {
    invariant beats.size == done and house.piece.has_place(state.place)

    // The beats so far are right, and `state` is where they lead.
    invariant every index in 0..done { is_beat(house, from, index, beats[index]) }
    invariant state.place == place_after(house, from, done)
    invariant state.steps_to_call == wait_after(house, from, done)
    invariant state.modern_steps == max(from.modern_steps - done, 0)

    if state.cover() is some(cover) {
      beats.push(:hidden(cover))
    } else {
      note = house.piece.next_note(state.place)
      state.place = house.piece.after(state.place)
      beats.push(:note(note, starts_bar: state.place.played == 1))
    }

    state = state.ticked(house)
  }

  beats
}

// Whether `beat` is right for the step that comes after `steps` others.
spec fn is_beat(house: House, from: State, steps: Int, beat: Beat) -> Bool {
  if wait_after(house, from, steps) == 1 { return beat == :hidden(:drowned) }
  if steps < from.modern_steps { return beat == :hidden(:modern) }
  place = place_after(house, from, steps)
  house.piece.has_place(place)
    and beat is :note(note, starts_bar)
    and note == house.piece.next_note(place)
    and starts_bar == (place.played == 0 or place.played == house.piece.bars[place.bar].size)
}

// What's left of the wait for a call after this many steps. Calls come at regular intervals.
spec fn wait_after(house: House, from: State, steps: Int) -> Int {
  if steps < from.steps_to_call { return from.steps_to_call - steps }
  house.call_interval - (steps - from.steps_to_call) % house.call_interval
}

// Where the tune has got to after this many steps. It moves on a note for each one that's heard.
spec fn place_after(house: House, from: State, steps: Int) -> Place {
  if steps <= 0 { return from.place }
  place = place_after(house, from, steps - 1)
  is_hidden = wait_after(house, from, steps - 1) == 1 or steps <= from.modern_steps
  if is_hidden or not house.piece.has_place(place) { place } else { house.piece.after(place) }
}

// A pupil who trusts the first beat of the forecast is never shouted at.
pub proof fn forecast_is_safe(house: House, state: State, move: Move, count: Size) {
  require house.piece.has_place(state.place), count > 0
  claim if step(house, state, move) is some(taken) and taken.outcome is :wrong {
    forecast(house, state, count)[0] is :note(shown, _)
      and house.tile(taken.state.spot) != :board(shown)
  }
}

// Once the pupil has played the first beat, the others each move up by one. So each comes first in
// its turn, and the whole forecast can be trusted. Only shoving the cat changes it.
pub proof fn forecast_comes_true(house: House, state: State, direction: Direction, count: Size) {
  require house.piece.has_place(state.place), count > 0
  claim if step(house, state, Move { direction }) is some(taken)
      and taken.outcome is not :shoved | :outside {
    shown = forecast(house, state, count)
    is_as_shown = match shown[0] {
      :note(note, _) => house.tile(taken.state.spot) == :board(note)
      :hidden(_) => true
    }

    not is_as_shown or forecast(house, taken.state, count - 1) == shown[1..]
  }

  if step(house, state, Move { direction }) is some(taken)
      and taken.outcome is not :shoved | :outside
      and taken.state.place == place_after(house, state, 1) {
    prove every steps in 0..count {
      place_after(house, taken.state, steps) == place_after(house, state, steps + 1)
        and wait_after(house, taken.state, steps) == wait_after(house, state, steps + 1)
    }
  }
}
