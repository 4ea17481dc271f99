// Puts a game in the practice book, and takes it up again.
part of game

// Returns none if the game has no practice book.
pub fn Game.book(self) -> Book? { Book { bests: try @bests, bookmark: @bookmark() } }

// Returns none after Saturday's report. Quitting doesn't finish the week.
fn Game.bookmark(self) -> Bookmark? {
  if @marks.last()?.day == Day.friday { return none }
  Bookmark {
    week: @week,
    day: @day,
    moves: @attempt.moves,
    wrong_notes: @attempt.wrong_notes,
    wrong_notes_today: @wrong_notes_today,
    hints_today: @hints_today,
    rooms_seen: @rooms_seen,
    marks: @marks,
    household: @household,
  }
}

// Returns none if the bookmark's moves can't have been made.
pub fn Game.resume(bookmark: Bookmark, take bests: Bests) -> Game? {
  house = builder.build(bookmark.week, bookmark.day)
  Game {
    week: bookmark.week,
    day: bookmark.day,
    attempt: try Attempt.retrace(house, bookmark.moves, bookmark.wrong_notes),
    wrong_notes_today: bookmark.wrong_notes_today,
    hints_today: bookmark.hints_today,
    rooms_seen: bookmark.rooms_seen,
    marks: bookmark.marks,
    household: bookmark.household,
    bests,
  }
}

// The opening of a game that has been resumed.
pub fn Game.reopening(self) -> List<Text> {
  claim ends_with(result, @view())

  story.welcome(@week) + [diary.morning(@day), story.found_place] + @view()
}
