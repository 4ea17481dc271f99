// Notes, pieces, and how a listener follows a pupil through a piece.

pub table Note | letter: Str {
  a            | "A"
  b            | "B"
  c            | "C"
  d            | "D"
  e            | "E"
  f            | "F"
  g            | "G"
}

pub type Bar = List<Note> where it.size > 0
pub data Piece { bars: List<Bar> } where bars.size > 0

// The pupil has played the first `played` notes of this bar. A bar that has just been finished is
// still the current one, so there's always a bar to go back over.
pub data Place { bar: Size, played: Size }

pub const top = Place { bar: 0, played: 0 }

// Which way the pupil means a note that is both the next one and the first of the bar.
pub type Intent = carry_on | go_back

// Reads one of the game's own scores, such as "GEE FDD". A space is a bar line.
pub fn Piece.new(score: Str) -> Piece {
  var bars = List<Bar>()
  for word in score.words() {
    bars.push(word.char_list().map(letter => note_named(letter)))
  }

  Piece { bars }
}

pub fn note_named(letter: Char) -> Note {
  Note.from_name("{letter.lower_ascii()}") else panic("a score has only the letters A to G")
}

pub fn Piece.note_count(self) -> Int { @bars.sum(bar => bar.size) }

pub fn Piece.has_place(self, place: Place) -> Bool {
  place.bar < @bars.size and place.played <= @bars[place.bar].size
}

// Returns the place after one more note. After its last note, the piece goes round again.
pub fn Piece.after(self, place: Place) -> Place {
  require @has_place(place)
  claim @has_place(result) and result.played >= 1
  claim if place.played < @bars[place.bar].size {
    result.bar == place.bar and result.played == place.played + 1
  } else {
    result.bar == (place.bar + 1) % @bars.size and result.played == 1
  }

  if place.played < @bars[place.bar].size { return Place { ..place, played: place.played + 1 } }
  Place { bar: if place.bar + 1 < @bars.size { place.bar + 1 } else { 0 }, played: 1 }
}

pub fn Piece.next_note(self, place: Place) -> Note {
  require @has_place(place)
  claim if place.played < @bars[place.bar].size {
    result == @bars[place.bar][place.played]
  } else {
    result == @bars[(place.bar + 1) % @bars.size][0]
  }

  next = @after(place)
  @bars[next.bar][next.played - 1]
}

// Returns the note that takes the pupil back to the start of the bar.
pub fn Piece.again_note(self, place: Place) -> Note {
  require @has_place(place)

  @bars[place.bar][0]
}

// Returns the pupil's place after sounding `note`, or none if it's a wrong note.
pub fn Piece.follow(self, place: Place, note: Note, intent: Intent) -> Place? {
  require @has_place(place)
  spec is_next = note == @next_note(place)
  spec starts_bar = note == @bars[place.bar][0]

  // Nobody can hear an intent, so it never decides whether a note is wrong.
  claim (result is not none) == (is_next or starts_bar)
  claim if result is some(reached) {
    if starts_bar and (intent is :go_back or not is_next) {
      reached.bar == place.bar and reached.played == 1
    } else {
      reached == @after(place)
    }
  }

  can_go_back = note == @again_note(place)
  if note == @next_note(place) and not (can_go_back and intent is :go_back) { return @after(place) }
  if can_go_back { Place { ..place, played: 1 } } else { none }
}
