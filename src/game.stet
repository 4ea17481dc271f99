// A week of piano practice: takes a typed line, and returns the lines to print.
part game_walk, game_score, game_book, game_spec

import ./attempt { Attempt, Refuge, is_chalked_at, is_same_place, is_unmoved, patience }
import ./book { Book, Bookmark }
import ./builder { Week }
import ./command { Command }
import ./days { Day }
import ./diary { FinishedDay }
import ./remarks { Household, Topic }
import ./route
import ./score { Bests, Score }
import ./screen
import ./solver
import ./story
import ./walk { Move, Outcome, State }

pub type Game {
  week: Week,
  day: Day,
  attempt: Attempt,
  wrong_notes_today: Int = 0,
  hints_today: Int = 0,
  rooms_seen: Set<Int> = Set(),
  finished_days: List<FinishedDay> = [],  // These make up Saturday's report.
  household: Household = Household(),
  bests: Bests? = none,  // Without a practice book this is none, and nothing is scored.
  pub readonly is_over: Bool = false,
}
  claim @attempt.mother_nearness <= @wrong_notes_today

pub fn Game.new(week: Week, day: Day, take bests: Bests? = none) -> Game {
  claim result.week == week
    and result.day == day
    and result.finished_days.is_empty()
    and not result.is_over
  claim is_morning(result) and is_in_play(result) and identical(result.bests, old bests)

  Game { week, day, attempt: Attempt(builder.build(week, day)), bests }
}

pub fn Game.opening(self) -> List<Text> {
  claim ends_with(result, @view())

  story.welcome(@week) + @day_opening()
}

fn Game.day_opening(self) -> List<Text> { [diary.morning(@day)] + @view() }

fn Game.view(self) -> List<Text> {
  spec drawn = screen.draw(@attempt.house, @attempt.state)
  spec mother = story.mother_line(@attempt.mother_nearness, @wrong_notes_today)
  claim (drawn + [mother]).is_prefix_of(result)
  claim result.size == drawn.size + (if @attempt.is_cornered() { 2 } else { 1 })

  // Once Mother has heard a wrong note, she doesn't forget it that day.
  claim if @wrong_notes_today > 0 { result[drawn.size] != "Mother  upstairs, suspecting nothing" }

  // A dead end only sends the pupil to a chalk mark that has a quiet way out.
  claim if @attempt.is_cornered() {
    (result[drawn.size + 1] == "Every step from here would give you away. Try back.")
      == (@attempt.past.is_empty() and @attempt.can_escape_from_mark())
  }

  var lines = screen.draw(@attempt.house, @attempt.state)
  lines.push(story.mother_line(@attempt.mother_nearness, @wrong_notes_today))
  if @attempt.is_cornered() { lines.push(story.cornered(@attempt.nearest_retreat())) }

  lines
}

pub fn Game.respond(edit self, command: Command) -> List<Text> {
  // Each command does its own job and no more. game_spec.stet spells these terms out.
  claim has_obeyed(old self, self, command)
  claim keeps_bests(old @bests, @bests) and keeps_chalk_mark(old self, self, command)

  // The game can be stopped and resumed after any reply.
  claim if is_in_play(old self) and not @is_over { is_in_play(self) }

  // The reply tells the truth about the screen, the way out and a shout.
  claim @is_over or ends_with(result, @view())
  claim gives_reported_count(old self, self, result)
  claim if has_shouted(old self, self) { warns_if_stranded(@attempt, result, @view()) }

  match command {
    :walk(moves) => @walk(moves)
    :undo(count) => @undo(count) + @view()
    :stool => {
      @attempt.return_to_stool()
      [story.back_at_stool] + @view()
    }
    :chalk => {
      @attempt.chalk()
      [story.chalked] + @view()
    }
    :back => {
      has_mark = @attempt.return_to_chalk_mark()
      [if has_mark { story.back_at_chalk_mark } else { story.no_chalk_mark }] + @view()
    }
    :hint => {
      @hints_today += 1
      [story.hint(@attempt.hint())] + @view()
    }
    :book => (@bests?.listing() else [story.no_book]) + @view()
    :look => @view()
    :help => story.help.lines().map(line => Text(line)) + [""] + @view()
    :unknown => ["Step with n, e, s or w, or type help. Nothing has moved."] + @view()
    :quit => {
      @is_over = true
      [story.giving_up]
    }
  }
}

fn Game.undo(edit self, count: Size) -> List<Text> {
  claim only_pupil_moved(old self, self) and is_undone(old @attempt, @attempt, count)

  for done in 0..count {
    invariant only_pupil_moved(old self, self) and is_undone(old @attempt, @attempt, done)

    if not @attempt.undo() { return [story.nothing_to_undo] }
  }

  []
}
