// One try at sneaking out of one house, with Mother listening.
import ./house { Direction, House }
import ./route
import ./solver
import ./walk { Move, Outcome, State }

// Mother arrives on this wrong note.
pub const patience = 3

pub type Attempt {
  pub readonly house: House,
  pub readonly state: State,
  pub readonly mother_nearness: Int = 0,  // She starts upstairs, and each wrong note adds one.
  pub readonly past: List<State> = [],    // What can be undone, oldest first.
  pub readonly moves: List<Move> = [],    // The steps from the stool to here, wrong ones too.
  pub readonly chalk_mark: ChalkMark? = none,
}
  claim @house.piece.has_place(@state.place)
  claim every state in @past { @house.piece.has_place(state.place) }
  claim 0 <= @mother_nearness <= patience
  // The next call is never more than one interval away.
  claim @state.steps_to_call <= @house.call_interval
  claim every state in @past { state.steps_to_call <= @house.call_interval }
  // The moves alone say where the pupil is, and what can be undone.
  claim route.traced(@house, @moves) is some(trace)
    and trace.state == @state
    and trace.past == @past
    and trace.wrong_steps <= @mother_nearness
  // The chalk mark's moves can always be made again, and lead to its state.
  claim if @chalk_mark is some(mark) {
    can_retrace(@house, mark.moves, @mother_nearness)
      and route.traced(@house, mark.moves)?.state == mark.state
  }

pub data ChalkMark {
  moves: List<Move>,  // The steps from the stool to the mark.
  state: State,       // Where they lead, so that advice needn't walk them again.
}

spec fn can_retrace(house: House, moves: [Move], mother_nearness: Int) -> Bool {
  route.traced(house, moves) is some(trace) and trace.wrong_steps <= mother_nearness
}

pub fn Attempt.new(take house: House) -> Attempt {
  claim result.house == old house
    and result.state == walk.start(old house)
    and result.mother_nearness == 0
    and result.past.is_empty()
    and result.moves.is_empty()
    and result.chalk_mark is none

  Attempt { state: walk.start(house), house }
}

// Walks an attempt's moves again from the stool, which also brings back what can be undone.
// `mother_nearness` also counts wrong notes from before the last `stool`. Returns none if no
// attempt that's still going on could have got there.
pub fn Attempt.retrace(take house: House, moves: [Move], mother_nearness: Int) -> Attempt? {
  claim (result is not none)
    == (mother_nearness < patience and can_retrace(old house, moves, mother_nearness))
  claim if result is some(retraced) {
    retraced.house == old house
      and retraced.moves == moves
      and retraced.mother_nearness == mother_nearness
      and retraced.chalk_mark is none
  }

  if not 0 <= mother_nearness < patience { return none }
  var retraced = Attempt(house)
  for done, move in moves {
    invariant retraced.house == old house and retraced.moves == moves[..done]
    invariant route.traced(retraced.house, retraced.moves)?.wrong_steps == retraced.mother_nearness
    invariant retraced.mother_nearness <= mother_nearness and retraced.chalk_mark is none

    proof route.traces_part(retraced.house, moves, done + 1)
    _ = try retraced.step(move)
    if retraced.mother_nearness > mother_nearness { return none }
  }

  retraced.mother_nearness = mother_nearness
  retraced
}

pub fn Attempt.is_caught(self) -> Bool {
  claim result == (@mother_nearness >= 3)

  @mother_nearness == patience
}

// Returns none if something is in the way.
pub fn Attempt.step(edit self, move: Move) -> Outcome? {
  require not @is_caught()
  claim match walk.step(old @house, old @state, move) {
    some(taken) => result == taken.outcome and @state == taken.state
    none => result is none and identical(self, old self)
  }

  claim @mother_nearness == old @mother_nearness + (if result is some(:wrong) { 1 } else { 0 })
  claim @house == old @house and @chalk_mark == old @chalk_mark
  claim @moves == if result is none { old @moves } else { old @moves + [move] }

  // If Mother has heard nothing, the moves that end outside are a quiet way out from the stool.
  claim if result is some(:outside) and @mother_nearness == 0 {
    route.escapes(@house, walk.start(@house), @moves)
  }

  // Every step can be taken back, until there's a wrong note.
  claim if result is some(outcome) {
    if outcome is :wrong { @past.is_empty() } else { @past == old @past + [old @state] }
  }

  proof route.leads_on(@house, @moves, [move])
  taken = try walk.step(@house, @state, move)
  if taken.outcome is :wrong {
    @mother_nearness += 1
    @past.clear()  // Mother can't be made to unhear it.
  } else {
    @past.push(@state)
  }

  @moves.push(move)
  @state = taken.state
  taken.outcome
}

// Takes back the last step. Returns false if there's none since the start or the last wrong note.
pub fn Attempt.undo(edit self) -> Bool {
  claim @mother_nearness == old @mother_nearness
    and @house == old @house
    and @chalk_mark == old @chalk_mark
  claim result == not (old @past).is_empty()
  claim if result { @past + [@state] == old @past } else { identical(self, old self) }
  claim if result { @moves == (old @moves)[..old @moves.size - 1] }

  @state = @past.pop() else return false
  _ = @moves.pop()
  true
}

// Puts everything back as it was at the start, except Mother.
pub fn Attempt.return_to_stool(edit self) {
  claim @state == walk.start(old @house) and @house == old @house and @chalk_mark == old @chalk_mark
  claim @mother_nearness == old @mother_nearness and @past.is_empty() and @moves.is_empty()

  @past.clear()
  @moves.clear()
  @state = walk.start(@house)
}

pub fn Attempt.chalk(edit self) {
  claim is_unmoved(old self, self) and is_chalked_at(self, old self)

  @chalk_mark = ChalkMark { moves: @moves, state: @state }
}

// Nothing has changed, unless it's the chalk mark.
pub spec fn is_unmoved(before: Attempt, after: Attempt) -> Bool {
  after.house == before.house
    and after.mother_nearness == before.mother_nearness
    and is_same_place(before, after)
}

// The spot, the tune, the calls, the cat, what can be undone and the steps to score are all alike.
pub spec fn is_same_place(one: Attempt, other: Attempt) -> Bool {
  one.state == other.state and one.past == other.past and one.moves == other.moves
}

// The chalk mark is the one that the pupil would have made when things stood as in `then`.
pub spec fn is_chalked_at(now: Attempt, then: Attempt) -> Bool {
  now.house == then.house and now.chalk_mark?.moves == then.moves
}

// Puts the mark where these moves lead from the stool. Returns false if this attempt couldn't have
// made them.
pub fn Attempt.restore_chalk_mark(edit self, moves: [Move]) -> Bool {
  claim result == (@mother_nearness < patience and can_retrace(@house, moves, @mother_nearness))
  claim is_unmoved(old self, self) and if result { @chalk_mark?.moves == moves }

  there = Attempt.retrace(@house, moves, @mother_nearness) else return false
  @chalk_mark = ChalkMark { moves, state: there.state }
  true
}

// Puts everything back as it was when the chalk mark was made, except Mother. Returns false if
// there's no mark.
pub fn Attempt.return_to_chalk_mark(edit self) -> Bool {
  require not @is_caught()
  claim @house == old @house
    and @mother_nearness == old @mother_nearness
    and @chalk_mark == old @chalk_mark
  claim result == (@chalk_mark is not none)
  claim if result { @chalk_mark?.moves == @moves } else { identical(self, old self) }
  claim every then: Attempt {
    if is_chalked_at(old self, then) { is_same_place(then, self) }
  }

  mark = @chalk_mark else return false
  there =
    Attempt.retrace(@house, mark.moves, @mother_nearness) else panic("those moves were made before")
  self = Attempt { ..there, chalk_mark: mark }
  true
}

// Where to send a pupil who's stuck: so many steps back, or to a place to begin again from.
pub type Retreat = undo(Int) | to(Refuge)
pub type Refuge = stool | chalk_mark

pub fn Attempt.refuge(self) -> Refuge {
  claim (result is :chalk_mark) == @can_escape_from_mark()

  mark = @chalk_mark else return :stool
  if solver.way_out(@house, mark.state) is none { :stool } else { :chalk_mark }
}

// The least that gets the pupil out of a corner. Unlike a hint, it doesn't ask if undoing will
// help.
pub fn Attempt.nearest_retreat(self) -> Retreat {
  if @past.is_empty() { :to(@refuge()) } else { :undo(1) }
}

pub type Hint =
  | steps(List<Move>)  // These begin a shortest quiet way out.
  | stuck(Retreat)     // If it says to undo, there was still a quiet way that many steps ago.

const steps_in_hint = 4

pub fn Attempt.hint(self) -> Hint {
  // Maud never leads the pupil astray, and only sends them back from a dead end.
  claim (result is :steps(_)) == route.can_escape(@house, @state)
  claim if result is :steps(first) {
    first.size > 0 and any moves: List<Move> {
      first.is_prefix_of(moves) and route.is_shortest_way(@house, @state, moves)
    }
  }

  claim if result is :stuck(:undo(count)) {
    1 <= count <= @past.size and route.can_escape(@house, @past[@past.size - count])
  }

  // She doesn't send them back further than she has to: one step fewer would be a dead end still.
  claim if result is :stuck(:undo(count)) and count > 1 {
    not route.can_escape(@house, @past[@past.size - count + 1])
  }

  claim if result is :stuck(:to(_)) and @past.size > 0 { not route.can_escape(@house, @past[0]) }
  claim if result is :stuck(:to(refuge)) { (refuge is :chalk_mark) == @can_escape_from_mark() }

  if solver.way_out(@house, @state) is some(moves) {
    return :steps(moves.first_items(steps_in_hint))
  }

  // The past is a chain of quiet steps, so the states that have a way out all come first.
  hopeful = @past.partition_point(state => solver.way_out(@house, state) is not none)
  :stuck(if hopeful == 0 { :to(@refuge()) } else { :undo(@past.size - hopeful + 1) })
}

pub fn Attempt.has_quiet_way(self) -> Bool {
  claim result == route.can_escape(@house, @state)

  solver.way_out(@house, @state) is not none
}

// There's a chalk mark, and a quiet way out from where its moves lead.
pub spec fn Attempt.can_escape_from_mark(self) -> Bool {
  @chalk_mark is some(mark)
    and route.traced(@house, mark.moves) is some(trace)
    and route.can_escape(@house, trace.state)
}

// Whether every step from here would be a wrong note.
pub fn Attempt.is_cornered(self) -> Bool {
  // An `r` wouldn't help either.
  claim result == every move: Move {
    if walk.step(@house, @state, move) is some(taken) { taken.outcome is :wrong }
  }

  not Direction.all.any(direction => {
    walk.step(@house, @state, Move { direction }) is some(taken) and taken.outcome is not :wrong
  })
}
