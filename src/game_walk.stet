// A line of steps, and what comes of it: remarks, a shout or the way out.
part of game

// Takes the steps in turn, and drops the rest at the first surprise.
fn Game.walk(edit self, moves: [Move]) -> List<Text> {
  claim has_walked(old self, self, moves) and keeps_bests(old @bests, @bests)
  claim @is_over or ends_with(result, @view())
  claim if @finished_days != old @finished_days {
    result.has(diary.escape(old @day, old @wrong_notes_today))
  }

  claim if has_shouted(old self, self) { warns_if_stranded(@attempt, result, @view()) }

  spec whole = route.walked(@attempt.house, @attempt.state, moves)
  var lines = List<Text>(), raised = Set<Topic>()
  for done, move in moves {
    invariant if done == 0 { identical(self, old self) }
    invariant is_same_day(old self, self) and @wrong_notes_today == old @wrong_notes_today
    invariant @attempt.mother_nearness == old @attempt.mother_nearness
    invariant @attempt.past.size == (old @attempt.past).size + done
    invariant {
      rest = route.walked(@attempt.house, @attempt.state, moves[done..])
      rest.ending == whole.ending
        and rest.state == whole.state
        and @attempt.past + rest.trail == old @attempt.past + whole.trail
    }

    before = @attempt.state
    outcome = @attempt.step(move) else return lines + [story.bump] + @view()
    if outcome is :wrong {
      @wrong_notes_today += 1
      return lines + @after_wrong_note(before)
    }

    if outcome is :outside { return lines + @after_escape() }

    if @enter_room() is some(description) { lines.push(description) }

    // A long walk gets one remark on each topic, so that the map stays on the screen.
    if topic_of(outcome, before, @attempt.state) is some(topic) and not raised.has(topic) {
      raised.add(topic)
      lines.push(@household.remark(topic))
    }
  }

  lines + @view()
}

// Returns a description if the pupil hasn't been in this room today.
fn Game.enter_room(edit self) -> Text? {
  room = try @day.room_at(@attempt.state.spot)
  if room == 0 or @rooms_seen.has(room) { return none }
  @rooms_seen.add(room)
  diary.rooms(@day)[room - 1]
}

fn topic_of(outcome: Outcome, before: State, after: State) -> Topic? {
  if before.modern_steps == 1 { return :modern }
  match outcome {
    :drowned => :call
    :again => :again
    :shoved => :shove
    :in_tune if after.place.bar != before.place.bar and after.place.bar % 3 == 2 => :progress
    else => none
  }
}

fn Game.after_wrong_note(edit self, before: State) -> List<Text> {
  tile = @attempt.house.tile(@attempt.state.spot)
  reason = story.mistake(tile, @attempt.house.piece, before.place)
  var lines = [reason] + story.shout(@attempt.mother_nearness)
  if @attempt.is_caught() {
    @attempt = Attempt(@attempt.house)
  } else if not @attempt.has_quiet_way() {
    lines.push(story.no_quiet_way(@attempt.refuge()))
  }

  lines + @view()
}

fn Game.after_escape(edit self) -> List<Text> {
  proved require has_got_out(self)
  claim is_day_done(old self, self) and keeps_bests(old @bests, @bests)
  claim result.has(diary.escape(old @day, old @wrong_notes_today))
  claim @is_over or ends_with(result, @view())

  lines = [diary.escape(@day, @wrong_notes_today)] + @record_score() + [""]
  @finished_days.push(FinishedDay { day: @day, wrong_notes: @wrong_notes_today })
  tomorrow = Day.all.get(Int(@day) + 1) else {
    @is_over = true
    return lines + [diary.report(@finished_days)]
  }

  @day = tomorrow
  @attempt = Attempt(builder.build(@week, tomorrow))
  @wrong_notes_today = 0
  @hints_today = 0
  @rooms_seen = Set()
  lines + @day_opening()
}
