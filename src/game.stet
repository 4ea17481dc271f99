// A week of piano practice: takes a typed line, and returns the lines to print.
part game_walk, game_score, game_book, game_spec

import ./attempt { Attempt, Retreat }
import ./book { Book, Bookmark }
import ./builder { Week }
import ./command { Command }
import ./days { Day }
import ./diary { Mark }
import ./remarks { Household, Topic }
import ./route
import ./score { Bests, Score }
import ./screen
import ./solver
import ./story
import ./walk { Move, Outcome, State }

pub type Game {
  week: Week,
  day: Day,
  attempt: Attempt,
  wrong_notes_today: Int = 0,
  hints_today: Int = 0,
  rooms_seen: Set<Int> = Set(),
  marks: List<Mark> = [],  // One for each day that's finished.
  household: Household = Household(),
  bests: Bests? = none,  // Without a practice book this is none, and nothing is scored.
  pub readonly is_over: Bool = false,
}
  claim @attempt.wrong_notes <= @wrong_notes_today

pub fn Game.new(week: Week, day: Day, take bests: Bests? = none) -> Game {
  claim result.week == week and result.day == day and result.marks.is_empty() and not result.is_over
  claim is_morning(result) and is_in_play(result) and identical(result.bests, old bests)

  Game { week, day, attempt: Attempt(builder.build(week, day)), bests }
}

pub fn Game.opening(self) -> List<Text> {
  claim ends_with(result, @view())

  story.welcome(@week) + @day_opening()
}

fn Game.day_opening(self) -> List<Text> { [diary.morning(@day)] + @view() }

fn Game.view(self) -> List<Text> {
  spec drawn = screen.draw(@attempt.house, @attempt.state)
  claim (drawn + [story.mother_line(@attempt.wrong_notes, @wrong_notes_today)]).is_prefix_of(result)
  claim result.size == drawn.size + (if @attempt.is_cornered() { 2 } else { 1 })

  // Once Mother has heard a wrong note, she doesn't forget it that day.
  claim if @wrong_notes_today > 0 { result[drawn.size] != "Mother  upstairs, suspecting nothing" }

  // A dead end only sends the pupil to a chalk mark that has a quiet way out.
  claim if @attempt.is_cornered() {
    (result[drawn.size + 1] == "Every step from here would give you away. Try back.")
      == (@attempt.past.is_empty() and attempt.can_escape_from_mark(@attempt))
  }

  var lines = screen.draw(@attempt.house, @attempt.state)
  lines.push(story.mother_line(@attempt.wrong_notes, @wrong_notes_today))
  if @attempt.is_cornered() {
    lines.push(story.cornered(can_undo: not @attempt.past.is_empty(), retreat: @attempt.retreat()))
  }

  lines
}

pub fn Game.respond(edit self, command: Command) -> List<Text> {
  // While the game goes on, every reply ends by showing how things now stand.
  claim @is_over or ends_with(result, @view())

  // So it can be stopped and resumed after any reply.
  claim if is_in_play(old self) and not @is_over { is_in_play(self) }

  // Nothing moves until the pupil does.
  claim if command is :look | :book | :help | :unknown { identical(self, old self) }
  claim if command is :hint {
    @hints_today == old @hints_today + 1
      and identical(self, Game { ..old self, hints_today: @hints_today })
  }

  claim if command is :walk(moves) { has_walked(old self, self, moves) }
  claim if command is :quit { identical(self, Game { ..old self, is_over: true }) }

  // A best is never lost, or replaced by a worse one.
  claim keeps_bests(old @bests, @bests)

  // The number at the way out is the one that goes on Saturday's report.
  claim every mark in @marks[(old @marks).size..] {
    result.has(diary.escape(mark.day, mark.wrong_notes))
  }

  // After a shout that doesn't bring her in, the line above the map says if there's no way on.
  // It names the chalk mark if that has one, and otherwise the stool.
  claim if @wrong_notes_today > old @wrong_notes_today {
    every retreat: Retreat {
      is_just_above(story.no_quiet_way(retreat), @view(), result)
        == (is_stranded(@attempt) and (retreat is :back) == attempt.can_escape_from_mark(@attempt))
    }
  }

  // Going back moves the pupil, the calls and the cat. It never moves Mother or mends the report.
  claim if command is :undo(_) | :stool | :back { only_pupil_moved(old self, self) }
  claim if command is :undo(count) { is_undone(old @attempt, @attempt, count) }
  claim if command is :stool {
    @attempt.state == walk.start(@attempt.house) and @attempt.past.is_empty()
  }

  // Making a chalk mark moves nothing.
  claim if command is :chalk {
    identical(self, Game { ..old self, attempt: @attempt })
      and attempt.is_unmoved(old @attempt, @attempt)
      and attempt.is_chalked_at(@attempt, old @attempt)
  }

  // `back` puts the pupil exactly where they chalked, and with no mark it moves nothing.
  claim every then: Attempt {
    if command is :back and attempt.is_chalked_at(old @attempt, then) {
      attempt.is_same_place(then, @attempt)
    }
  }

  claim if command is :back and old @attempt.chalk_mark is none { identical(self, old self) }

  // A chalk mark is never lost, except to a new one, the way out or Mother coming in.
  claim @attempt.chalk_mark == old @attempt.chalk_mark
    or command is :chalk
    or @marks != old @marks
    or (@wrong_notes_today > old @wrong_notes_today and old @attempt.wrong_notes == 2)

  // Undoing as far as Maud says leads to a place with a quiet way out.
  claim if (old @attempt).hint() returns advice {
    if command is :undo(count) and advice == :undo(count) {
      attempt.can_escape(@attempt.house, @attempt.state)
    }
  }

  // So does `back`, whenever it's advised.
  claim if command is :back and attempt.can_escape_from_mark(old @attempt) {
    attempt.can_escape(@attempt.house, @attempt.state)
  }

  match command {
    :walk(moves) => @walk(moves)
    :undo(count) => @undo(count) + @view()
    :stool => {
      @attempt.return_to_stool()
      [story.back_at_stool] + @view()
    }
    :chalk => {
      @attempt.chalk()
      [story.chalked] + @view()
    }
    :back => {
      has_mark = @attempt.return_to_chalk_mark()
      [if has_mark { story.back_at_chalk_mark } else { story.no_chalk_mark }] + @view()
    }
    :hint => {
      @hints_today += 1
      [story.hint(@attempt.hint())] + @view()
    }
    :book => (@bests?.listing() else [story.no_book]) + @view()
    :look => @view()
    :help => story.help.lines().map(line => Text(line)) + [""] + @view()
    :unknown => ["Step with n, e, s or w, or type help. Nothing has moved."] + @view()
    :quit => {
      @is_over = true
      [story.giving_up]
    }
  }
}

fn Game.undo(edit self, count: Size) -> List<Text> {
  claim only_pupil_moved(old self, self) and is_undone(old @attempt, @attempt, count)

  for done in 0..count {
    invariant only_pupil_moved(old self, self) and is_undone(old @attempt, @attempt, done)

    if not @attempt.undo() { return [story.nothing_to_undo] }
  }

  []
}
