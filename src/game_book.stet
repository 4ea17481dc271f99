// Puts a game in the practice book, and takes it up again.
part of game

// Returns none if the game has no practice book.
pub fn Game.book(self) -> Book? { Book { bests: try @bests, bookmark: @bookmark() } }

// Returns none after Saturday's report. Quitting doesn't finish the week.
fn Game.bookmark(self) -> Bookmark? {
  if @finished_days.last()?.day == Day.friday { return none }
  Bookmark {
    week: @week,
    day: @day,
    moves: @attempt.moves,
    mother_nearness: @attempt.mother_nearness,
    wrong_notes_today: @wrong_notes_today,
    hints_today: @hints_today,
    rooms_seen: @rooms_seen,
    finished_days: @finished_days,
    household: @household,
    chalk_mark: @attempt.chalk_mark?.moves,
  }
}

// A game that's stopped, by `quit` or otherwise, comes back just as it was. `found` is any book
// that's equal to the one that was saved, as one that's read back from its bytes is.
pub proof fn stopping_makes_no_difference(game: Game, has_quit: Bool, found: Book) {
  require is_in_play(game), Game { ..game, is_over: has_quit }.book() == found
  claim found.bookmark is not none
  claim if found.bookmark is some(bookmark) {
    if Game.resume(bookmark, found.bests) returns resumed { resumed == game }
  }
}

// Returns none if the bookmark's moves, chalk mark and wrong notes don't add up.
pub fn Game.resume(bookmark: Bookmark, take bests: Bests) -> Game? {
  if bookmark.mother_nearness > bookmark.wrong_notes_today { return none }
  house = builder.build(bookmark.week, bookmark.day)
  var resumed = try Attempt.retrace(house, bookmark.moves, bookmark.mother_nearness)
  if bookmark.chalk_mark is some(moves) and not resumed.restore_chalk_mark(moves) { return none }
  Game {
    week: bookmark.week,
    day: bookmark.day,
    attempt: resumed,
    wrong_notes_today: bookmark.wrong_notes_today,
    hints_today: bookmark.hints_today,
    rooms_seen: bookmark.rooms_seen,
    finished_days: bookmark.finished_days,
    household: bookmark.household,
    bests,
  }
}

// The opening of a game that has been resumed. Only the screen says where anyone is.
pub fn Game.reopening(self) -> List<Text> {
  claim ends_with(result, @view())

  [story.title(@week), "", diary.heading(@day), story.found_place] + @view()
}
