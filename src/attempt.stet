// One try at sneaking out of one house, with Mother listening.
import ./house { House }
import ./music
import ./walk { Move, Outcome, State }

// Mother arrives on this wrong note.
pub const patience = 3

pub type Attempt {
  pub readonly house: House,
  pub readonly state: State,
  pub readonly wrong_notes: Int = 0,
}
  claim @house.piece.has_place(@state.place)
  claim 0 <= @wrong_notes <= patience

pub fn Attempt.new(take house: House) -> Attempt {
  claim result.wrong_notes == 0 and result.state.place == music.top

  Attempt { state: walk.start(house), house }
}

pub fn Attempt.is_caught(self) -> Bool { @wrong_notes == patience }

// Returns none if something is in the way.
pub fn Attempt.step(edit self, move: Move) -> Outcome? {
  require not @is_caught()
  claim match walk.step(old @house, old @state, move) {
    some(taken) => result == taken.outcome and @state == taken.state
    none => result is none and identical(self, old self)
  }

  claim @wrong_notes == old @wrong_notes + (if result is some(:wrong) { 1 } else { 0 })

  taken = try walk.step(@house, @state, move)
  @state = taken.state
  if taken.outcome is :wrong { @wrong_notes += 1 }
  taken.outcome
}
