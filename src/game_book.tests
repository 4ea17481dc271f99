import ./player { Turn, play }

// Quits, and carries on from the practice book.
fn stopped(take game: Game) -> Game {
  _ = game.type("quit")
  saved = game.book()?.encode() else panic("there's no book")
  kept = Book.decode(saved) else panic("the book was refused")
  bookmark = kept.bookmark else panic("the week was dropped")
  Game.resume(bookmark, kept.bests) else panic("the bookmark was refused")
}

// What an opening says above the map has to agree with the screen below it.
fn check_opening(opening: [Text]) {
  (words, some(shown)) = opening.join("\n").cut_text(" ┌") else panic("there's no map")
  for place in ["upstairs", "on the stairs", "outside the door"] {
    if words.lower_ascii().contains(place) { expect shown.contains(place) }
  }

  if words.contains("Czerny") or words.contains(" cat") { expect shown.contains("&  the cat") }
}

test "stopping before every turn changes no reply" (week: Week, day: Day, turns: [Turn; 12]) {
  set_time_limit(120s)  // Each stop builds the house again.
  var steady = Game(week, day, Bests()), stopping = copy steady
  for turn in turns {
    if steady.is_over { return }
    stopping = stopped(stopping)
    play([turn], line => {
      reply = steady.type(line)
      expect stopping.type(line) == reply and stopping == steady
      reply
    })
  }
}

test "no opening misplaces Mother or the cat" (week: Week, day: Day, turns: [Turn; 12]) {
  set_time_limit(120s)  // Each stop builds the house again.
  var game = Game(week, day, Bests())
  check_opening(game.opening())
  for turn in turns {
    play([turn], line => game.type(line))
    if game.is_over { return }
    opening = stopped(game).reopening()
    check_opening(opening)
    expect opening.join("\n") == """
      THE FLOORBOARDS KNOW THE TUNE (week {week})

      {game.day.name.upper_ascii()}: "{game.day.title}"
      You find your place in the practice book.
      {game.type("look")}
      """
  }
}

test "a chalk mark is kept in the book, even at the stool or after a wrong note" {
  var game = Game(42, :monday, Bests())
  for line in [each("look", "een", "ene"), "chalk", "stool", "s"] { _ = game.type(line) }
  var resumed = stopped(game)
  expect resumed == game and resumed.type("back").starts_with(story.back_at_chalk_mark)
}

test "a bookmark is refused if its chalk mark is through a wall, or past an unheard wrong note" {
  bookmark = Game(42, :monday, Bests()).bookmark() else panic("there's no bookmark")
  chalk_mark: List<Move> = [Move { direction: each(:west, :south) }]
  expect Game.resume(Bookmark { ..bookmark, chalk_mark }, Bests()) is none
}
