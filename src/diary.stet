// The words that belong to one day or another, and the report at the end of the week.
import ./days { Day }

pub fn heading(day: Day) -> Text { "{day.name.upper_ascii()}: \"{day.title}\"" }

// This is only true before the day's first step.
pub fn morning(day: Day) -> Text {
  news = match day {
    :monday => """
      Land on the first note of Coming. If it isn't there, the first note of Again
      takes you back to the start of the bar. On a step marked *, your friends are
      yelling, and you can tread anywhere.
      """
    :tuesday => """
      Someone has put down rugs. A rug makes no sound, and silence is what Mother
      hears best. Cross while your friends are calling.
      """
    :wednesday => """
      The back carpet is too wide for any call. But Czerny the cat is asleep beside
      the harmonium. Walk into him with the keys behind him, and you'll have five
      steps of modern music, marked &, in which anything goes.
      """
    :thursday => """
      The house has grown in the night, and some boards have worked loose. They're
      the small letters, and each sounds its note twice: once down, and once up.
      """
    :friday => """
      The doors have gone. Nobody mentioned it at breakfast. Walk into a numbered
      wardrobe and you'll walk out of its twin, in one step, still facing that way.
      """
  }

  "{heading(day)}\n{news}"
}

// Describes each room after the music room, in the order of the plan's floor symbols.
pub fn rooms(day: Day) -> List<Text> {
  match day {
    :monday => ["The hall. It smells of polish and wet coats."]
    :tuesday => [
      "The hall, which you remember as being shorter.",
      "The kitchen. Something is rising under a cloth, and pauses as you pass.",
    ]
    :wednesday => [
      "The dining room, where the hall was. The table is laid for last Sunday.",
      "The chapel. You didn't know that you had a chapel.",
      "The conservatory. The ferns lean in to listen.",
    ]
    :thursday => [
      "The long gallery. All the ancestors have their fingers in their ears.",
      "The spinet room. There's a tide mark, and a small crab.",
      "The room where the odd socks go. They seem happy.",
    ]
    :friday => [
      "The attic, which is now downstairs. Grandad nods to you from the ceiling.",
      "The organ loft. It's snowing slightly.",
      "Next Monday's music room. You can hear yourself practicing. No better.",
    ]
  }
}

pub fn escape(day: Day, wrong_notes: Int) -> Text {
  way = match day {
    :monday => "You slip out by the front door, and are picked second from last."
    :tuesday => "You roll out through the scullery window, into the mint, and run."
    :wednesday => "You part the ferns and step into the garden, to a whispered cheer."
    :thursday => "You shoot down the coal chute, upward, and land among your friends."
    :friday => "You open a small door in the wallpaper, and there is the whole weekend."
  }

  verdict = if wrong_notes == 0 {
    "Upstairs, your mother sighs happily at the pause. Nobody suspects a thing."
  } else {
    "But after {wrong_notes.with_noun("wrong note", "wrong notes")}, there will be questions at supper."
  }

  "{way}\n{verdict}"
}

// A line of Saturday's report. The wrong notes include those of any tries that ended in being
// caught.
pub data FinishedDay { day: Day, wrong_notes: Int }

pub fn report(finished_days: [FinishedDay]) -> Text {
  var lines: List<Text> = ["SATURDAY: Miss Pym's report"]
  for finished in finished_days {
    grade = if finished.wrong_notes == 0 {
      "flawless"
    } else {
      finished.wrong_notes.with_noun("wrong note", "wrong notes")
    }

    lines.push("  {finished.day.title.pad_end(18)} {grade}")
  }

  total = finished_days.sum(finished => finished.wrong_notes)
  lines.push(
    if total == 0 {
      "\"Your mother tells me it was perfect. Odd, since you can't find middle C.\"\nShe watches you cross the room, and hums along. She grew up in this house."
    } else if total <= finished_days.size {
      "\"Promising, I hear. The hands are no better, but what remarkable calves.\""
    } else {
      "\"I hear it was an eventful week. I am thinking of entering the cat instead.\""
    }
  )

  lines.join("\n")
}
