// A week of piano practice: takes a typed line, and returns the lines to print.
part game_book

import ./attempt { Attempt, Retreat }
import ./book { Book, Bookmark }
import ./builder { Week }
import ./command { Command }
import ./days { Day }
import ./diary { Mark }
import ./remarks { Household, Topic }
import ./route
import ./score { Bests, Score }
import ./screen
import ./solver
import ./story
import ./walk { Move, Outcome, State }

pub type Game {
  week: Week,
  day: Day,
  attempt: Attempt,
  wrong_notes_today: Int = 0,
  hints_today: Int = 0,
  rooms_seen: Set<Int> = Set(),
  marks: List<Mark> = [],  // One for each day that's finished.
  household: Household = Household(),
  bests: Bests? = none,  // Without a practice book this is none, and nothing is scored.
  pub readonly is_over: Bool = false,
}
  claim @attempt.wrong_notes <= @wrong_notes_today

pub fn Game.new(week: Week, day: Day, take bests: Bests? = none) -> Game {
  claim result.week == week and result.day == day and result.marks.is_empty() and not result.is_over
  claim is_morning(result) and is_in_play(result) and identical(result.bests, old bests)

  Game { week, day, attempt: Attempt(builder.build(week, day)), bests }
}

// The pupil is at the stool of today's house, with a clean record for the day.
spec fn is_morning(game: Game) -> Bool {
  game.attempt.house == builder.build(game.week, game.day)
    and is_fresh(game.attempt)
    and game.wrong_notes_today == 0
    and game.hints_today == 0
}

spec fn is_fresh(attempt: Attempt) -> Bool {
  attempt.state == walk.start(attempt.house)
    and attempt.wrong_notes == 0
    and attempt.past.is_empty()
    and attempt.chalk_mark is none
}

pub fn Game.opening(self) -> List<Text> {
  claim ends_with(result, @view())

  story.welcome(@week) + @day_opening()
}

spec fn ends_with(lines: [Text], last: [Text]) -> Bool {
  last.size <= lines.size and lines[lines.size - last.size..] == last
}

fn Game.day_opening(self) -> List<Text> { [diary.morning(@day)] + @view() }

fn Game.view(self) -> List<Text> {
  spec drawn = screen.draw(@attempt.house, @attempt.state)
  claim (drawn + [story.mother_line(@attempt.wrong_notes, @wrong_notes_today)]).is_prefix_of(result)
  claim result.size == drawn.size + (if @attempt.is_cornered() { 2 } else { 1 })

  // Once Mother has heard a wrong note, she doesn't forget it that day.
  claim if @wrong_notes_today > 0 { result[drawn.size] != "Mother  upstairs, suspecting nothing" }

  // A dead end only sends the pupil to a chalk mark that has a quiet way out.
  claim if @attempt.is_cornered() {
    (result[drawn.size + 1] == "Every step from here would give you away. Try back.")
      == (@attempt.past.is_empty() and attempt.can_escape_from_mark(@attempt))
  }

  var lines = screen.draw(@attempt.house, @attempt.state)
  lines.push(story.mother_line(@attempt.wrong_notes, @wrong_notes_today))
  if @attempt.is_cornered() {
    lines.push(story.cornered(can_undo: not @attempt.past.is_empty(), retreat: @attempt.retreat()))
  }

  lines
}

pub fn Game.respond(edit self, command: Command) -> List<Text> {
  // While the game goes on, every reply ends by showing how things now stand.
  claim @is_over or ends_with(result, @view())

  // So it can be stopped and resumed after any reply.
  claim if is_in_play(old self) and not @is_over { is_in_play(self) }

  // Nothing moves until the pupil does.
  claim if command is :look | :book | :help | :unknown { identical(self, old self) }
  claim if command is :hint {
    @hints_today == old @hints_today + 1
      and identical(self, Game { ..old self, hints_today: @hints_today })
  }

  claim if command is :walk(moves) { has_walked(old self, self, moves) }
  claim if command is :quit { identical(self, Game { ..old self, is_over: true }) }

  // A best is never lost, or replaced by a worse one.
  claim keeps_bests(old @bests, @bests)

  // The number at the way out is the one that goes on Saturday's report.
  claim every mark in @marks[(old @marks).size..] {
    result.has(diary.escape(mark.day, mark.wrong_notes))
  }

  // After a shout that doesn't bring her in, the line above the map says if there's no way on.
  // It names the chalk mark if that has one, and otherwise the stool.
  claim if @wrong_notes_today > old @wrong_notes_today {
    every retreat: Retreat {
      is_just_above(story.no_quiet_way(retreat), @view(), result)
        == (is_stranded(@attempt) and (retreat is :back) == attempt.can_escape_from_mark(@attempt))
    }
  }

  // Going back moves the pupil, the calls and the cat. It never moves Mother or mends the report.
  claim if command is :undo(_) | :stool | :back { only_pupil_moved(old self, self) }
  claim if command is :undo(count) { is_undone(old @attempt, @attempt, count) }
  claim if command is :stool {
    @attempt.state == walk.start(@attempt.house) and @attempt.past.is_empty()
  }

  // Making a chalk mark moves nothing.
  claim if command is :chalk {
    identical(self, Game { ..old self, attempt: @attempt })
      and attempt.is_unmoved(old @attempt, @attempt)
      and attempt.is_chalked_at(@attempt, old @attempt)
  }

  // `back` puts the pupil exactly where they chalked, and with no mark it moves nothing.
  claim every then: Attempt {
    if command is :back and attempt.is_chalked_at(old @attempt, then) {
      attempt.is_same_place(then, @attempt)
    }
  }

  claim if command is :back and old @attempt.chalk_mark is none { identical(self, old self) }

  // A chalk mark is never lost, except to a new one, the way out or Mother coming in.
  claim @attempt.chalk_mark == old @attempt.chalk_mark
    or command is :chalk
    or @marks != old @marks
    or (@wrong_notes_today > old @wrong_notes_today and old @attempt.wrong_notes == 2)

  // Undoing as far as Maud says leads to a place with a quiet way out.
  claim if (old @attempt).hint() returns advice {
    if command is :undo(count) and advice == :undo(count) {
      attempt.can_escape(@attempt.house, @attempt.state)
    }
  }

  // So does `back`, whenever it's advised.
  claim if command is :back and attempt.can_escape_from_mark(old @attempt) {
    attempt.can_escape(@attempt.house, @attempt.state)
  }

  match command {
    :walk(moves) => @walk(moves)
    :undo(count) => @undo(count) + @view()
    :stool => {
      @attempt.return_to_stool()
      [story.back_at_stool] + @view()
    }
    :chalk => {
      @attempt.chalk()
      [story.chalked] + @view()
    }
    :back => {
      has_mark = @attempt.return_to_chalk_mark()
      [if has_mark { story.back_at_chalk_mark } else { story.no_chalk_mark }] + @view()
    }
    :hint => {
      @hints_today += 1
      [story.hint(@attempt.hint())] + @view()
    }
    :book => (@bests?.listing() else [story.no_book]) + @view()
    :look => @view()
    :help => story.help.lines().map(line => Text(line)) + [""] + @view()
    :unknown => ["Step with n, e, s or w, or type help. Nothing has moved."] + @view()
    :quit => {
      @is_over = true
      [story.giving_up]
    }
  }
}

spec fn keeps_bests(before: Bests?, after: Bests?) -> Bool {
  earlier = before else return after is none
  after is some(later) and score.keeps(earlier, later)
}

spec fn is_just_above(line: Str, last: [Text], lines: [Text]) -> Bool {
  last.size < lines.size and lines[lines.size - last.size - 1] == line
}

// Mother has come down, and there's no getting out from here without another wrong note.
spec fn is_stranded(now: Attempt) -> Bool {
  now.wrong_notes > 0 and not attempt.can_escape(now.house, now.state)
}

// Mother, the house, the chalk mark, the day and the report are all as they were.
spec fn only_pupil_moved(before: Game, after: Game) -> Bool {
  identical(after, Game { ..before, attempt: after.attempt })
    and after.attempt.house == before.attempt.house
    and after.attempt.wrong_notes == before.attempt.wrong_notes
    and after.attempt.chalk_mark == before.attempt.chalk_mark
}

// The last `count` steps have been taken back, or as many of them as could be.
spec fn is_undone(before: Attempt, after: Attempt, count: Int) -> Bool {
  kept = max(before.past.size - max(count, 0), 0)
  after.past == before.past[..kept] and after.state == (before.past.get(kept) else before.state)
}

fn Game.undo(edit self, count: Size) -> List<Text> {
  claim only_pupil_moved(old self, self) and is_undone(old @attempt, @attempt, count)

  for done in 0..count {
    invariant only_pupil_moved(old self, self) and is_undone(old @attempt, @attempt, done)

    if not @attempt.undo() { return [story.nothing_to_undo] }
  }

  []
}

// All that a line of steps does to the game, apart from what has been said.
spec fn has_walked(before: Game, after: Game, moves: [Move]) -> Bool {
  line = route.walked(before.attempt.house, before.attempt.state, moves)
  if line.trail.is_empty() { return identical(after, before) }
  match line.ending {
    :indoors | :blocked => is_same_day(before, after)
      and after.attempt.state == line.state
      and after.attempt.past == before.attempt.past + line.trail
      and after.attempt.wrong_notes == before.attempt.wrong_notes
      and after.attempt.chalk_mark == before.attempt.chalk_mark
      and after.wrong_notes_today == before.wrong_notes_today
    :wrong => is_same_day(before, after)
      and after.wrong_notes_today == before.wrong_notes_today + 1
      and if before.attempt.wrong_notes == 2 {
        is_fresh(after.attempt)
      } else {
        after.attempt.state == line.state
          and after.attempt.past.is_empty()
          and after.attempt.wrong_notes == before.attempt.wrong_notes + 1
          and after.attempt.chalk_mark == before.attempt.chalk_mark
      }
    :outside => is_day_done(before, after)
  }
}

spec fn is_same_day(before: Game, after: Game) -> Bool {
  after.week == before.week
    and after.day == before.day
    and after.attempt.house == before.attempt.house
    and after.marks == before.marks
    and after.hints_today == before.hints_today
    and identical(after.bests, before.bests)
    and after.is_over == before.is_over
}

// The day's wrong notes are on the report, and it's the next morning or the end of the week.
spec fn is_day_done(before: Game, after: Game) -> Bool {
  mark = Mark { day: before.day, wrong_notes: before.wrong_notes_today }
  if after.week != before.week or after.marks != before.marks + [mark] { return false }
  if before.day is :friday { return after.is_over }
  Int(after.day) == Int(before.day) + 1 and is_morning(after) and after.is_over == before.is_over
}

// Takes the steps in turn, and drops the rest at the first surprise.
fn Game.walk(edit self, moves: [Move]) -> List<Text> {
  claim has_walked(old self, self, moves) and keeps_bests(old @bests, @bests)
  claim @is_over or ends_with(result, @view())
  claim if @marks != old @marks { result.has(diary.escape(old @day, old @wrong_notes_today)) }
  claim if @wrong_notes_today > old @wrong_notes_today {
    every retreat: Retreat {
      is_just_above(story.no_quiet_way(retreat), @view(), result)
        == (is_stranded(@attempt) and (retreat is :back) == attempt.can_escape_from_mark(@attempt))
    }
  }

  spec whole = route.walked(@attempt.house, @attempt.state, moves)
  var lines = List<Text>(), raised = Set<Topic>()
  for done, move in moves {
    invariant if done == 0 { identical(self, old self) }
    invariant is_same_day(old self, self) and @wrong_notes_today == old @wrong_notes_today
    invariant @attempt.wrong_notes == old @attempt.wrong_notes
    invariant @attempt.past.size == (old @attempt.past).size + done
    invariant {
      rest = route.walked(@attempt.house, @attempt.state, moves[done..])
      rest.ending == whole.ending
        and rest.state == whole.state
        and @attempt.past + rest.trail == old @attempt.past + whole.trail
    }

    before = @attempt.state
    outcome = @attempt.step(move) else return lines + [story.bump] + @view()
    if outcome is :wrong {
      @wrong_notes_today += 1
      return lines + @after_wrong_note(before)
    }

    if outcome is :outside { return lines + @after_escape() }

    if @enter_room() is some(description) { lines.push(description) }

    // A long walk gets one remark on each topic, so that the map stays on the screen.
    if topic_of(outcome, before, @attempt.state) is some(topic) and not raised.has(topic) {
      raised.add(topic)
      lines.push(@household.remark(topic))
    }
  }

  lines + @view()
}

// Returns a description if the pupil hasn't been in this room today.
fn Game.enter_room(edit self) -> Text? {
  room = try @day.room_at(@attempt.state.spot)
  if room == 0 or @rooms_seen.has(room) { return none }
  @rooms_seen.add(room)
  diary.rooms(@day)[room - 1]
}

fn topic_of(outcome: Outcome, before: State, after: State) -> Topic? {
  if before.modern_steps == 1 { return :modern }
  match outcome {
    :drowned => :call
    :again => :again
    :shoved => :shove
    :in_tune if after.place.bar != before.place.bar and after.place.bar % 3 == 2 => :progress
    else => none
  }
}

fn Game.after_wrong_note(edit self, before: State) -> List<Text> {
  tile = @attempt.house.tile(@attempt.state.spot)
  reason = story.mistake(tile, @attempt.house.piece, before.place)
  var lines = [reason] + story.shout(@attempt.wrong_notes)
  if @attempt.is_caught() {
    @attempt = Attempt(@attempt.house)
  } else if not @attempt.has_quiet_way() {
    lines.push(story.no_quiet_way(@attempt.retreat()))
  }

  lines + @view()
}

// The last step led outside. If the day has had no wrong note, the moves were a quiet way out.
spec fn has_got_out(game: Game) -> Bool {
  game.wrong_notes_today != 0
    or route.escapes(game.attempt.house, walk.start(game.attempt.house), game.attempt.moves)
}

fn Game.after_escape(edit self) -> List<Text> {
  proved require has_got_out(self)
  claim is_day_done(old self, self) and keeps_bests(old @bests, @bests)
  claim result.has(diary.escape(old @day, old @wrong_notes_today))
  claim @is_over or ends_with(result, @view())

  lines = [diary.escape(@day, @wrong_notes_today)] + @record_score() + [""]
  @marks.push(Mark { day: @day, wrong_notes: @wrong_notes_today })
  tomorrow = Day.all.get(Int(@day) + 1) else {
    @is_over = true
    return lines + [diary.report(@marks)]
  }

  @day = tomorrow
  @attempt = Attempt(builder.build(@week, tomorrow))
  @wrong_notes_today = 0
  @hints_today = 0
  @rooms_seen = Set()
  lines + @day_opening()
}

// Returns the line that gives today's score, if there's a practice book to put it in.
fn Game.record_score(edit self) -> List<Text> {
  proved require has_got_out(self)
  claim keeps_bests(old @bests, @bests) and identical(self, Game { ..old self, bests: @bests })

  edit bests = @bests else return []
  today = score_of(@attempt, @wrong_notes_today, @hints_today)
  bests.record(@week, @day, today)
  ["Today: {today.summary()}"]
}

fn score_of(finished: Attempt, wrong_notes: Int, hints: Int) -> Score {
  spec house = finished.house
  spec stool = walk.start(house)
  proved require if wrong_notes == 0 { route.escapes(house, stool, finished.moves) }
  claim result.steps == finished.moves.size
  claim result.wrong_notes == wrong_notes and result.hints == hints
  claim any way: List<Move> {
    attempt.is_shortest_way(house, stool, way) and way.size == result.shortest
  }

  // A gold star is for a shortest quiet way out, on a day with no hint and no wrong note.
  claim result.has_gold_star()
    == (hints == 0 and wrong_notes == 0 and attempt.is_shortest_way(house, stool, finished.moves))

  shortest = solver.way_out(finished.house, walk.start(finished.house))
    else panic("every house has a quiet way out")
  Score { steps: finished.moves.size, shortest: shortest.size, wrong_notes, hints }
}
