// Scores a way out for the practice book.
part of game

// Returns the line that gives today's score, if there's a practice book to put it in.
fn Game.record_score(edit self) -> List<Text> {
  proved require has_got_out(self)
  claim keeps_bests(old @bests, @bests) and identical(self, Game { ..old self, bests: @bests })

  edit bests = @bests else return []
  today = score_of(@attempt, @wrong_notes_today, @hints_today)
  bests.record(@week, @day, today)
  ["Today: {today.summary()}"]
}

fn score_of(finished: Attempt, wrong_notes: Int, hints: Int) -> Score {
  spec house = finished.house
  spec stool = walk.start(house)
  proved require if wrong_notes == 0 { route.escapes(house, stool, finished.moves) }
  claim result.steps == finished.moves.size
  claim result.wrong_notes == wrong_notes and result.hints == hints
  claim any way: List<Move> {
    route.is_shortest_way(house, stool, way) and way.size == result.shortest
  }

  // A gold star is for a shortest quiet way out, on a day with no hint and no wrong note.
  claim result.has_gold_star()
    == (hints == 0 and wrong_notes == 0 and route.is_shortest_way(house, stool, finished.moves))

  shortest = solver.way_out(finished.house, walk.start(finished.house))
    else panic("every house has a quiet way out")
  Score { steps: finished.moves.size, shortest: shortest.size, wrong_notes, hints }
}
