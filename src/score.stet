// How well a house was left, and the best go at each house.
import bytes { Bytes }
import ./builder { Week }
import ./days { Day }
import ./wording { capitalized, counted }

pub data Score {
  steps: Size,
  shortest: Size,    // Maud's number: the length of the house's shortest quiet way out.
  wrong_notes: Int,  // These and the hints are the whole day's.
  hints: Int,
}

fn Score.beats(self, other: Score) -> Bool {
  (@wrong_notes, @hints, @steps) < (other.wrong_notes, other.hints, other.steps)
}

pub fn Score.has_gold_star(self) -> Bool {
  @wrong_notes == 0 and @hints == 0 and @steps == @shortest
}

pub fn Score.summary(self) -> Text {
  steps = "{counted(@steps, "step")} (Maud {@shortest})"
  star = if @has_gold_star() { ", gold star" } else { "" }
  "{steps}, {counted(@wrong_notes, "wrong note")}, {counted(@hints, "hint")}{star}"
}

pub type Bests { pub readonly scores: Map<(Week, Day), Score> }

pub Bests is Bytes

pub fn Bests.new() -> Bests { Bests { scores: Map() } }

pub fn Bests.record(edit self, week: Week, day: Day, score: Score) {
  claim keeps(old self, self)
  claim @scores.get((week, day))
    == if (old @scores).get((week, day)) is some(best) and is_as_good(best, score) {
      best
    } else {
      score
    }

  claim every house: (Week, Day) {
    if house != (week, day) { @scores.get(house) == (old @scores).get(house) }
  }

  if @scores.get((week, day)) is some(best) and not score.beats(best) { return }
  @scores[(week, day)] = score
}

// No best has been lost, or replaced by a worse one.
pub spec fn keeps(before: Bests, after: Bests) -> Bool {
  every house, best in before.scores {
    after.scores.get(house) is some(now) and is_as_good(now, best)
  }
}

// Fewest wrong notes, then fewest hints, then fewest steps.
pub spec fn is_as_good(one: Score, other: Score) -> Bool {
  if one.wrong_notes != other.wrong_notes { return one.wrong_notes < other.wrong_notes }
  if one.hints != other.hints { return one.hints < other.hints }
  one.steps <= other.steps
}

pub fn Bests.listing(self) -> List<Text> {
  if @scores.is_empty() { return ["Nothing in the book yet."] }
  @scores.entry_list().sorted_by(entry => (entry.key.0, Int(entry.key.1))).map(entry => {
    (week, day) = entry.key
    "Week {week} {capitalized(day.name)}: {entry.value.summary()}"
  })
}
