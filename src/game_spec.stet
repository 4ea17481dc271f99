// The terms that the game's claims are written in. They go through the commands one by one, then
// what every command keeps, and then what a reply says. None of this is built into the game.
part of game

// What each command does to the game.
spec fn has_obeyed(before: Game, after: Game, command: Command) -> Bool {
  match command {
    :walk(moves) => has_walked(before, after, moves)
    :undo(count) => has_undone(before, after, count)
    :stool => has_gone_to_stool(before, after)
    :chalk => has_chalked(before, after)
    :back => has_gone_to_chalk_mark(before, after)
    :hint => after.hints_today == before.hints_today + 1
      and identical(after, Game { ..before, hints_today: after.hints_today })
    :look | :book | :help | :unknown => identical(after, before)
    :quit => identical(after, Game { ..before, is_over: true })
  }
}

// All that a line of steps does to the game, apart from what has been said.
spec fn has_walked(before: Game, after: Game, moves: [Move]) -> Bool {
  line = route.walked(before.attempt.house, before.attempt.state, moves)
  if line.trail.is_empty() { return identical(after, before) }
  match line.ending {
    :indoors | :blocked => is_same_day(before, after)
      and after.attempt.state == line.state
      and after.attempt.past == before.attempt.past + line.trail
      and after.attempt.mother_nearness == before.attempt.mother_nearness
      and after.attempt.chalk_mark == before.attempt.chalk_mark
      and after.wrong_notes_today == before.wrong_notes_today
    :wrong => is_same_day(before, after)
      and after.wrong_notes_today == before.wrong_notes_today + 1
      and if before.attempt.mother_nearness == 2 {
        is_fresh(after.attempt)
      } else {
        after.attempt.state == line.state
          and after.attempt.past.is_empty()
          and after.attempt.mother_nearness == before.attempt.mother_nearness + 1
          and after.attempt.chalk_mark == before.attempt.chalk_mark
      }
    :outside => is_day_done(before, after)
  }
}

spec fn is_same_day(before: Game, after: Game) -> Bool {
  after.week == before.week
    and after.day == before.day
    and after.attempt.house == before.attempt.house
    and after.finished_days == before.finished_days
    and after.hints_today == before.hints_today
    and identical(after.bests, before.bests)
    and after.is_over == before.is_over
}

// The day's wrong notes are on the report, and it's the next morning or the end of the week.
spec fn is_day_done(before: Game, after: Game) -> Bool {
  today = FinishedDay { day: before.day, wrong_notes: before.wrong_notes_today }
  if after.week != before.week or after.finished_days != before.finished_days + [today] {
    return false
  }

  if before.day is :friday { return after.is_over }
  Int(after.day) == Int(before.day) + 1 and is_morning(after) and after.is_over == before.is_over
}

// The pupil is at the stool of today's house, with a clean record for the day.
spec fn is_morning(game: Game) -> Bool {
  game.attempt.house == builder.build(game.week, game.day)
    and is_fresh(game.attempt)
    and game.wrong_notes_today == 0
    and game.hints_today == 0
}

spec fn is_fresh(now: Attempt) -> Bool {
  now.state == walk.start(now.house)
    and now.mother_nearness == 0
    and now.past.is_empty()
    and now.chalk_mark is none
}

// Just these steps are taken back. If that's what Maud advised, there's now a quiet way out.
spec fn has_undone(before: Game, after: Game, count: Int) -> Bool {
  only_pupil_moved(before, after)
    and is_undone(before.attempt, after.attempt, count)
    and if before.attempt.hint() returns advice {
      if advice == :stuck(:undo(count)) {
        route.can_escape(after.attempt.house, after.attempt.state)
      }
    }
}

// The last `count` steps have been taken back, or as many of them as could be.
spec fn is_undone(before: Attempt, after: Attempt, count: Int) -> Bool {
  kept = max(before.past.size - max(count, 0), 0)
  after.past == before.past[..kept] and after.state == (before.past.get(kept) else before.state)
}

spec fn has_gone_to_stool(before: Game, after: Game) -> Bool {
  only_pupil_moved(before, after)
    and after.attempt.state == walk.start(after.attempt.house)
    and after.attempt.past.is_empty()
}

// Making a chalk mark moves nothing.
spec fn has_chalked(before: Game, after: Game) -> Bool {
  identical(after, Game { ..before, attempt: after.attempt })
    and is_unmoved(before.attempt, after.attempt)
    and is_chalked_at(after.attempt, before.attempt)
}

// `back` puts the pupil exactly where they chalked, and with no chalk mark it moves nothing.
// Whenever it's advised, it leads to a quiet way out.
spec fn has_gone_to_chalk_mark(before: Game, after: Game) -> Bool {
  only_pupil_moved(before, after)
    and (every then: Attempt {
      if is_chalked_at(before.attempt, then) { is_same_place(then, after.attempt) }
    })
    and (if before.attempt.chalk_mark is none { identical(after, before) })
    and (if before.attempt.can_escape_from_mark() {
      route.can_escape(after.attempt.house, after.attempt.state)
    })
}

// Mother, the house, the chalk mark, the day and the report are all as they were.
spec fn only_pupil_moved(before: Game, after: Game) -> Bool {
  identical(after, Game { ..before, attempt: after.attempt })
    and after.attempt.house == before.attempt.house
    and after.attempt.mother_nearness == before.attempt.mother_nearness
    and after.attempt.chalk_mark == before.attempt.chalk_mark
}

// A best is never lost, or replaced by a worse one.
spec fn keeps_bests(before: Bests?, after: Bests?) -> Bool {
  earlier = before else return after is none
  after is some(later) and score.keeps(earlier, later)
}

// A chalk mark is never lost, except to a new one, the way out or Mother coming in.
spec fn keeps_chalk_mark(before: Game, after: Game, command: Command) -> Bool {
  after.attempt.chalk_mark == before.attempt.chalk_mark
    or command is :chalk
    or after.finished_days != before.finished_days
    or (has_shouted(before, after) and before.attempt.mother_nearness == 2)
}

// The pupil is in today's house and hasn't just been caught, and Friday isn't on the report yet.
spec fn is_in_play(game: Game) -> Bool {
  game.attempt.house == builder.build(game.week, game.day)
    and game.attempt.mother_nearness < patience
    and game.finished_days.last()?.day != Day.friday
    and not game.is_over
}

spec fn ends_with(lines: [Text], last: [Text]) -> Bool {
  last.size <= lines.size and lines[lines.size - last.size..] == last
}

// The number at the way out is the one that goes on Saturday's report.
spec fn gives_reported_count(before: Game, after: Game, reply: [Text]) -> Bool {
  every finished in after.finished_days[before.finished_days.size..] {
    reply.has(diary.escape(finished.day, finished.wrong_notes))
  }
}

spec fn has_shouted(before: Game, after: Game) -> Bool {
  after.wrong_notes_today > before.wrong_notes_today
}

// After a shout that doesn't bring her in, the line above the map says if there's no way on.
// It names the chalk mark if that has one, and otherwise the stool.
spec fn warns_if_stranded(now: Attempt, reply: [Text], view: [Text]) -> Bool {
  every refuge: Refuge {
    is_just_above(story.no_quiet_way(refuge), view, reply)
      == (is_stranded(now) and (refuge is :chalk_mark) == now.can_escape_from_mark())
  }
}

// Mother has come down, and there's no getting out from here without another wrong note.
spec fn is_stranded(now: Attempt) -> Bool {
  now.mother_nearness > 0 and not route.can_escape(now.house, now.state)
}

spec fn is_just_above(line: Str, last: [Text], lines: [Text]) -> Bool {
  last.size < lines.size and lines[lines.size - last.size - 1] == line
}

// The last step led outside. If the day has had no wrong note, the moves were a quiet way out.
spec fn has_got_out(game: Game) -> Bool {
  game.wrong_notes_today != 0
    or route.escapes(game.attempt.house, walk.start(game.attempt.house), game.attempt.moves)
}
