// A player who knows only the help text reads each screen, and says what the next step will do.
// The reading here shares no code with the game, so it checks that the screen tells the truth.
import ./builder { Week }
import ./days { Day }
import ./command
import ./game { Game }
import ./player { Step, Turn, Way, advised_steps, advised_undo, obeying, play, steps_in }

type Screen {
  map: List<List<Char>>,
  coming: List<Text>,  // This includes the bar lines.
  again: Text,
  steps_to_call: Int,
}

fn words_after(label: Str, lines: [Str]) -> List<Text> {
  line = lines.last_where(each => each.starts_with(label)) else panic("{label} isn't shown")
  line.trim_prefix(label).words().map(word => Text(word))
}

fn read_screen(text: Str) -> Screen {
  lines = text.lines()
  top = lines.find_last_where(line => line.starts_with(" ┌")) else panic("there's no map")
  bottom = lines.find_last_where(line => line.starts_with(" └")) else panic("there's no map")
  width = (lines[top].char_list().find('┐') else panic("the map has no corner")) + 1
  call = words_after("Call    ", lines)
  Screen {
    map: lines[top..bottom + 1].map(line => copy line.char_list()[..width]),
    coming: words_after("Coming  ", lines),
    again: words_after("Again   ", lines)[0],
    steps_to_call: if call[1] == "NOW:" { 1 } else { call[3].to_int() else panic("no call") },
  }
}

fn Screen.steps(self) -> List<Text> { @coming.filter(word => word != "|") }

fn Screen.notes(self) -> List<Text> { @steps().filter(word => word != "*" and word != "&") }

fn Screen.places_of(self, symbol: Char) -> List<(Int, Int)> {
  var places = List<(Int, Int)>()
  for y, row in @map {
    for x, each in row {
      if each == symbol { places.push((x, y)) }
    }
  }

  places
}

fn Screen.pupil(self) -> (Int, Int) {
  (x, y) = @places_of('[')[0]
  (x + 1, y)
}

fn Screen.at(self, place: (Int, Int)) -> Char { @map[place.1][place.0] }

fn beyond(place: (Int, Int), way: Way) -> (Int, Int) {
  (x, y) = place
  match way {
    :n => (x, y - 1)
    :e => (x + 2, y)
    :s => (x, y + 1)
    :w => (x - 2, y)
  }
}

// Returns none if the way is blocked.
fn Screen.target(self, way: Way) -> (Int, Int)? {
  ahead = beyond(@pupil(), way)
  match @at(ahead) {
    '1'..='9' => beyond(@places_of(@at(ahead)).filter(place => place != ahead)[0], way)
    '&' if @at(beyond(ahead, way)) == '♫' => ahead
    'A'..='G' | 'a'..='g' | '~' | '>' => ahead
    else => none
  }
}

fn Screen.is_safe(self, symbol: Char) -> Bool {
  letter = "{symbol}".upper_ascii()
  if symbol == '&' or @steps()[0] == "*" or @steps()[0] == "&" or letter == @again { return true }
  if letter != @steps()[0] { return false }
  if symbol is 'A'..='G' { return true }

  // A loose board's second note has to be the next one too, or start the same new bar again.
  @notes()[1] == letter or @coming[0] == "|"
}

// Types a line. The reply may put Mother only where the Mother line had her before, or has her now.
fn Game.type_watching_mother(edit self, line: Str) -> Text {
  before = @respond(:look).join("\n")
  reply = @respond(command.parse(line)).join("\n")
  for place in ["upstairs", "on the stairs", "outside the door"] {
    if reply.lower_ascii().contains(place) {
      expect mother_is(place, before) or mother_is(place, reply)
    }
  }

  reply
}

fn mother_is(place: Str, screen: Str) -> Bool {
  screen.lines().any(line => line.starts_with("Mother  ") and line.contains(place))
}

// What the Mother line should say to a player who has counted today's shouts.
fn mother_after(shouts: Int) -> Str {
  if shouts == 0 { return "upstairs, suspecting nothing" }
  match shouts % 3 {
    0 => "upstairs, with her door open"
    1 => "on the stairs, listening"
    else => "just outside the door: one more wrong note will do it"
  }
}

fn maud_has_steps(edit game: Game) -> Bool {
  advised_steps(game.type_watching_mother("hint")) is not none
}

// The reason for a shout has to give the coming notes, as far as the first one that was missed.
fn check_reason(reply: Str, before: Screen, symbol: Char) {
  (_, some(rest)) = reply.cut_text("with the tune at ") else panic("no reason is given")
  named = rest.cut('.').0.words().filter(word => word.size == 1).map(word => Text(word))
  missed = before.notes().find_where(note => note != "{symbol}".upper_ascii())
    else panic("no note was missed")
  expect named == before.notes()[..missed + 1]
}

// Takes one step, and checks the reply against what the screen had promised. Returns the reply.
fn check_step(edit game: Game, step: Step) -> Text {
  before = read_screen(game.type_watching_mother("look"))
  expect before.steps().find("*") == before.steps_to_call - 1

  reply = game.type_watching_mother(step.spelling())
  target = before.target(step.way) else {
    expect read_screen(reply) == before
    return reply
  }

  symbol = before.at(target)
  expect reply.contains("From the top!") == (symbol != '>' and not before.is_safe(symbol))
  if reply.contains("From the top!") { check_reason(reply, before, symbol) }

  // After a shout, and at no other time, the player is told if Maud has no way on to offer.
  expect reply.contains("no quiet way")
    == (reply.contains("From the top!") and not maud_has_steps(edit game))
  if symbol == '>' or reply.contains("marched back") { return reply }

  after = read_screen(reply)
  expect after.pupil() == target
  if before.steps_to_call > 1 { expect after.steps_to_call == before.steps_to_call - 1 }

  first = before.steps()[0]
  is_as_shown = first == "*" or first == "&" or (first == "{symbol}" and not step.goes_back)
  if is_as_shown and symbol != '&' {
    expect after.steps()[..after.steps().size - 1] == before.steps()[1..]
  }

  reply
}

// Types a line, and checks any steps in it one at a time. Returns the last reply.
fn check_line(edit game: Game, line: Str) -> Text {
  var reply = ""
  if steps_in(line) is some(steps) {
    for step in steps {
      if not game.is_over { reply = check_step(edit game, step) }
    }
  } else {
    reply = game.type_watching_mother(line)

    // Only Maud writes Undo with a capital. After that advice, her next hint has to lead on.
    if line.starts_with("Undo") { expect maud_has_steps(edit game) }
  }

  reply
}

// Does as Maud says, but takes only the first of her steps.
fn follow_hint(edit game: Game) {
  hint = game.type_watching_mother("hint")
  line = obeying(hint)
  if steps_in(line) is some(steps) {
    _ = check_step(edit game, steps[0])
  } else {
    _ = check_line(edit game, line)
  }
}

// Makes one wrong note, as near to the stool as it can, and goes back there.
fn bring_mother_nearer(edit game: Game) {
  loop {
    screen = read_screen(game.type_watching_mother("look"))
    wrong_way = Way.all.first_where(way => {
      screen.target(way) is some(place) and not screen.is_safe(screen.at(place))
    })

    if wrong_way is some(way) {
      _ = check_step(edit game, Step { way })
      _ = game.type_watching_mother("stool")
      return
    }

    follow_hint(edit game)
  }
}

// Follows the hints to the way out, and returns the last reply. Nothing that's said before the
// next morning may forget a shout.
fn leave(edit game: Game, shouts: Int) -> Text {
  loop {
    hint = game.type_watching_mother("hint")
    reply = game.type_watching_mother(advised_steps(hint) else panic("no way out"))
    today = reply.cut_text("\n\n").0
    if shouts > 0 { expect not today.contains("suspect") }
    if today != reply { return reply }
  }
}

// The screens that a player would see now, and after undoing more and more.
fn screens_behind(take game: Game) -> List<Screen> {
  var screens = List<Screen>()
  for line in ["look", "undo", "undo 3", "undo 9999"] {
    screens.push(read_screen(game.type_watching_mother(line)))
  }

  screens
}

// Asks Maud from the chalk mark, to find out where this reply should send the player.
fn check_retreat(take game: Game, reply: Str) {
  names_stool =
    ["here. Type stool", "Back to the stool", "Try stool"].any(words => reply.contains(words))
  names_mark = ["Type back", "Back to your chalk", "Try back"].any(words => reply.contains(words))
  if not names_stool and not names_mark { return }

  mark_will_do =
    game.type_watching_mother("back").starts_with("You tiptoe") and maud_has_steps(edit game)
  expect names_mark == mark_will_do and names_stool != mark_will_do
}

// The other turns would keep taking the player back from the far rooms.
type Onward = Turn where it is :follow_maud(_) | :stray(_, _)

test "every step does what the screen said it would" (week: Week, day: Day, turns: [Onward; 12]) {
  set_time_limit(120s)  // Each hint searches the house.
  var game = Game(week, day)
  play(turns, line => check_line(edit game, line))
}

test "each step beside a whole week's way out does what the screen said it would" {
  var game = Game(each(1, 2), :monday)
  while not game.is_over {
    for way in Way.all {
      var stray = copy game
      _ = check_step(edit stray, Step { way })
      if stray.is_over { continue }
      hint = stray.type_watching_mother("hint")
      if advised_undo(hint) is some(line) { _ = check_line(edit stray, line) }
    }

    follow_hint(edit game)
  }
}

test "all week, nothing that's said puts Mother where she isn't" {
  wrong_notes = each(0, 1, 2)
  var game = Game(3, :monday)
  for day in Day.all {
    for _ in 0..wrong_notes { bring_mother_nearer(edit game) }

    for line in ["help", "undo", "xyzzy", "quit"] {
      var aside = copy game
      _ = aside.type_watching_mother(line)
    }

    while not game.is_over and game.day == day { follow_hint(edit game) }
  }
}

// Enough to be caught twice in a day, and then heard once more.
type Slips = Int where 0 <= it <= 7

test "no wrong note is forgotten that day, or held over" (week: Week, slips: [Slips; 5]) {
  set_time_limit(120s)  // Each run builds and plays a whole week.
  var game = Game(week, :monday), report = "SATURDAY: Miss Pym's report\n"
  for day in Day.all {
    shouts = slips[Int(day)]
    for heard in 0..=shouts {
      if heard > 0 { bring_mother_nearer(edit game) }
      for line in ["look", "undo", "stool"] {
        expect game.type_watching_mother(line).lines().has("Mother  {mother_after(heard)}")
      }
    }

    reply = leave(edit game, shouts)
    count = if shouts == 1 { "1 wrong note" } else { "{shouts} wrong notes" }
    expect reply.contains(if shouts == 0 { "Nobody suspects" } else { "But after {count}," })

    report.add("  {day.title.pad_end(18)} {if shouts == 0 { "flawless" } else { count }}\n")
    if day is :friday { expect reply.contains(report) }
  }
}

test "back shows what chalk did, until I'm out or caught" (
  week: Week,
  day: Day,
  turns: [Turn; 21],
) {
  set_time_limit(120s)  // Each hint searches the house.
  var game = Game(week, day), chalked: List<Screen>? = none, shouts = 0
  play(turns, line => {
    before = screens_behind(game)
    reply = game.type_watching_mother(line)
    if game.is_over { return reply }

    if reply.contains("From the top") { shouts += 1 }
    if reply.contains("marched back") { chalked = none }
    if reply.contains("\n\n") { (chalked, shouts) = (none, 0) }  // It's the next morning.
    if line == "chalk" { chalked = before }
    if line == "back" {
      expect reply.starts_with("You tiptoe") == (chalked is not none)
    }

    if line is "chalk" | "back" { expect screens_behind(game) == (chalked else before) }
    expect reply.lines().has("Mother  {mother_after(shouts)}")
    reply
  })
}

test "I'm sent to my chalk mark, and not the stool, exactly when it has a quiet way out" (
  week: Week,
  day: Day,
  turns: [Turn; 21],
) {
  set_time_limit(120s)  // Each hint searches the house.
  var game = Game(week, day)
  play(turns, line => {
    reply = game.type_watching_mother(line)
    check_retreat(game, reply)
    reply
  })
}
