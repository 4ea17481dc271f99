// A player who knows only the help text reads each screen, and says what the next step will do.
// The reading here shares no code with the game, so it checks that the screen tells the truth.
import ./builder { Week }
import ./days { Day }
import ./command
import ./game { Game }
import ./player { advised_steps, advised_undo }

type Way = n | e | s | w

type Screen {
  map: List<List<Char>>,
  coming: List<Text>,  // This includes the bar lines.
  again: Text,
  steps_to_call: Int,
}

fn words_after(label: Str, lines: [Str]) -> List<Text> {
  line = lines.last_where(each => each.starts_with(label)) else panic("{label} isn't shown")
  line.trim_prefix(label).words().map(word => Text(word))
}

fn read_screen(text: Str) -> Screen {
  lines = text.lines()
  top = lines.find_last_where(line => line.starts_with(" ┌")) else panic("there's no map")
  bottom = lines.find_last_where(line => line.starts_with(" └")) else panic("there's no map")
  width = (lines[top].char_list().find('┐') else panic("the map has no corner")) + 1
  call = words_after("Call    ", lines)
  Screen {
    map: lines[top..bottom + 1].map(line => copy line.char_list()[..width]),
    coming: words_after("Coming  ", lines),
    again: words_after("Again   ", lines)[0],
    steps_to_call: if call[1] == "NOW:" { 1 } else { call[3].to_int() else panic("no call") },
  }
}

fn Screen.steps(self) -> List<Text> { @coming.filter(word => word != "|") }

fn Screen.notes(self) -> List<Text> { @steps().filter(word => word != "*" and word != "&") }

fn Screen.places_of(self, symbol: Char) -> List<(Int, Int)> {
  var places = List<(Int, Int)>()
  for y, row in @map {
    for x, each in row {
      if each == symbol { places.push((x, y)) }
    }
  }

  places
}

fn Screen.pupil(self) -> (Int, Int) {
  (x, y) = @places_of('[')[0]
  (x + 1, y)
}

fn Screen.at(self, place: (Int, Int)) -> Char { @map[place.1][place.0] }

fn beyond(place: (Int, Int), way: Way) -> (Int, Int) {
  (x, y) = place
  match way {
    :n => (x, y - 1)
    :e => (x + 2, y)
    :s => (x, y + 1)
    :w => (x - 2, y)
  }
}

// Returns none if the way is blocked.
fn Screen.target(self, way: Way) -> (Int, Int)? {
  ahead = beyond(@pupil(), way)
  match @at(ahead) {
    '1'..='9' => beyond(@places_of(@at(ahead)).filter(place => place != ahead)[0], way)
    '&' if @at(beyond(ahead, way)) == '♫' => ahead
    'A'..='G' | 'a'..='g' | '~' | '>' => ahead
    else => none
  }
}

fn Screen.is_safe(self, symbol: Char) -> Bool {
  letter = "{symbol}".upper_ascii()
  if symbol == '&' or @steps()[0] == "*" or @steps()[0] == "&" or letter == @again { return true }
  if letter != @steps()[0] { return false }
  if symbol is 'A'..='G' { return true }

  // A loose board's second note has to be the next one too, or start the same new bar again.
  @notes()[1] == letter or @coming[0] == "|"
}

// Types a line. The reply may put Mother only where the Mother line had her before, or has her now.
fn Game.type_watching_mother(edit self, line: Str) -> Text {
  before = @respond(:look).join("\n")
  reply = @respond(command.parse(line)).join("\n")
  for place in ["upstairs", "on the stairs", "outside the door"] {
    if reply.lower_ascii().contains(place) {
      expect mother_is(place, before) or mother_is(place, reply)
    }
  }

  reply
}

fn mother_is(place: Str, screen: Str) -> Bool {
  screen.lines().any(line => line.starts_with("Mother  ") and line.contains(place))
}

fn maud_has_steps(edit game: Game) -> Bool {
  advised_steps(game.type_watching_mother("hint")) is not none
}

// The reason for a shout has to give the coming notes, as far as the first one that was missed.
fn check_reason(reply: Str, before: Screen, symbol: Char) {
  (_, some(rest)) = reply.cut_text("with the tune at ") else panic("no reason is given")
  named = rest.cut('.').0.words().filter(word => word.size == 1).map(word => Text(word))
  missed = before.notes().find_where(note => note != "{symbol}".upper_ascii())
    else panic("no note was missed")
  expect named == before.notes()[..missed + 1]
}

// Takes one step, and checks the reply against what the screen had promised.
fn check_step(edit game: Game, way: Way, goes_back: Bool) {
  before = read_screen(game.type_watching_mother("look"))
  expect before.steps().find("*") == before.steps_to_call - 1

  reply = game.type_watching_mother("{if goes_back { "r" } else { "" }}{way.name}")
  target = before.target(way) else {
    expect read_screen(reply) == before
    return
  }

  symbol = before.at(target)
  expect reply.contains("From the top!") == (symbol != '>' and not before.is_safe(symbol))
  if reply.contains("From the top!") { check_reason(reply, before, symbol) }

  // After a shout, and at no other time, the player is told if Maud has no way on to offer.
  expect reply.contains("no quiet way")
    == (reply.contains("From the top!") and not maud_has_steps(edit game))
  if symbol == '>' or reply.contains("marched back") { return }

  after = read_screen(reply)
  expect after.pupil() == target
  if before.steps_to_call > 1 { expect after.steps_to_call == before.steps_to_call - 1 }

  first = before.steps()[0]
  is_as_shown = first == "*" or first == "&" or (first == "{symbol}" and not goes_back)
  if is_as_shown and symbol != '&' {
    expect after.steps()[..after.steps().size - 1] == before.steps()[1..]
  }
}

// Following hints takes the player deep into the house, where a stray step can try anything.
type Turn = stray(Way, goes_back: Bool) | follow_hints(u8)

// Types back a hint to undo, if that's what this is. The next hint then has to lead on.
fn obey_undo(edit game: Game, hint: Str) -> Bool {
  _ = game.type_watching_mother(advised_undo(hint) else return false)
  expect maud_has_steps(edit game)
  true
}

fn follow_hint(edit game: Game) {
  hint = game.type_watching_mother("hint")
  if obey_undo(edit game, hint) { return }

  route = advised_steps(hint) else {
    _ = game.type_watching_mother("stool")
    return
  }

  goes_back = route.starts_with("r")
  way = Way.from_name(route.trim_prefix("r")[..1]) else panic("that's no direction")
  check_step(edit game, way, goes_back)
}

test "every step does what the screen said it would" (week: Week, day: Day, turns: [Turn; 12]) {
  var game = Game(week, day)
  for turn in turns {
    match turn {
      :stray(way, goes_back) => if not game.is_over { check_step(edit game, way, goes_back) }
      :follow_hints(count) => for _ in 0..count % 32 {
        if not game.is_over { follow_hint(edit game) }
      }
    }
  }
}

test "each step beside a whole week's way out does what the screen said it would" {
  var game = Game(each(1, 2), :monday)
  while not game.is_over {
    for way in Way.all {
      var stray = copy game
      check_step(edit stray, way, goes_back: false)
      if not stray.is_over {
        _ = obey_undo(edit stray, stray.type_watching_mother("hint"))
      }
    }

    follow_hint(edit game)
  }
}

// Makes one wrong note, as near to the stool as it can, and goes back there.
fn bring_mother_nearer(edit game: Game) {
  loop {
    screen = read_screen(game.type_watching_mother("look"))
    wrong_way = Way.all.first_where(way => {
      screen.target(way) is some(place) and not screen.is_safe(screen.at(place))
    })

    if wrong_way is some(way) {
      check_step(edit game, way, goes_back: false)
      _ = game.type_watching_mother("stool")
      return
    }

    follow_hint(edit game)
  }
}

test "all week, nothing that's said puts Mother where she isn't" {
  wrong_notes = each(0, 1, 2)
  var game = Game(3, :monday)
  for day in Day.all {
    for _ in 0..wrong_notes { bring_mother_nearer(edit game) }

    for line in ["help", "undo", "xyzzy", "quit"] {
      var aside = copy game
      _ = aside.type_watching_mother(line)
    }

    while not game.is_over and game.day == day { follow_hint(edit game) }
  }
}

// Enough to be caught twice in a day, and then heard once more.
type Slips = Int where 0 <= it <= 7

// What the Mother line should say to a player who has counted today's shouts.
fn mother_after(shouts: Int) -> Str {
  if shouts == 0 { return "upstairs, suspecting nothing" }
  match shouts % 3 {
    0 => "upstairs, with her door open"
    1 => "on the stairs, listening"
    else => "just outside the door: one more wrong note will do it"
  }
}

// Follows the hints to the way out, and returns the last reply. Nothing that's said before the
// next morning may forget a shout.
fn leave(edit game: Game, shouts: Int) -> Text {
  loop {
    hint = game.type_watching_mother("hint")
    reply = game.type_watching_mother(advised_steps(hint) else panic("no way out"))
    today = reply.cut_text("\n\n").0
    if shouts > 0 { expect not today.contains("suspect") }
    if today != reply { return reply }
  }
}

test "no wrong note is forgotten that day, or held over" (week: Week, slips: [Slips; 5]) {
  set_time_limit(120s)  // Each run builds and plays a whole week.
  var game = Game(week, :monday), report = "SATURDAY: Miss Pym's report\n"
  for day in Day.all {
    shouts = slips[Int(day)]
    for heard in 0..=shouts {
      if heard > 0 { bring_mother_nearer(edit game) }
      for line in ["look", "undo", "stool"] {
        expect game.type_watching_mother(line).lines().has("Mother  {mother_after(heard)}")
      }
    }

    reply = leave(edit game, shouts)
    count = if shouts == 1 { "1 wrong note" } else { "{shouts} wrong notes" }
    expect reply.contains(if shouts == 0 { "Nobody suspects" } else { "But after {count}," })

    report.add("  {day.title.pad_end(18)} {if shouts == 0 { "flawless" } else { count }}\n")
    if day is :friday { expect reply.contains(report) }
  }
}

// The screens that a player would see now, and after undoing more and more.
fn screens_behind(take game: Game) -> List<Screen> {
  var screens = List<Screen>()
  for line in ["look", "undo", "undo 3", "undo 9999"] {
    screens.push(read_screen(game.type_watching_mother(line)))
  }

  screens
}

type Try = chalk | back | undo | stool | slip | stray(Way) | follow_hints(u8)

fn Try.lines(self) -> List<Text> {
  match self {
    :chalk => ["chalk"]
    :back => ["back"]
    :undo => ["undo 2"]
    :stool => ["stool"]
    :slip => ["nesw", "swne"]
    :stray(way) => [way.name]
    :follow_hints(count) => List.filled(count % 16, Text("hint"))
  }
}

test "back shows what chalk did, until I'm out or caught" (week: Week, day: Day, tries: [Try; 16]) {
  set_time_limit(120s)  // Each hint searches the house.
  var game = Game(week, day), chalked: List<Screen>? = none, shouts = 0
  for tried in tries {
    for line in tried.lines() {
      before = screens_behind(game)
      var reply = game.type_watching_mother(line)
      if advised_steps(reply) is some(route) { reply = game.type_watching_mother(route) }
      if game.is_over { return }

      if reply.contains("From the top") { shouts += 1 }
      if reply.contains("marched back") { chalked = none }
      if reply.contains("\n\n") { (chalked, shouts) = (none, 0) }  // It's the next morning.
      if line == "chalk" { chalked = before }
      if line == "back" {
        expect reply.starts_with("You tiptoe") == (chalked is not none)
      }

      if line is "chalk" | "back" { expect screens_behind(game) == (chalked else before) }
      expect reply.lines().has("Mother  {mother_after(shouts)}")
    }
  }
}

// Asks Maud from the chalk mark, to find out where this reply should send the player.
fn check_retreat(take game: Game, reply: Str) {
  names_stool =
    ["here. Type stool", "Back to the stool", "Try stool"].any(words => reply.contains(words))
  names_mark = ["Type back", "Back to your chalk", "Try back"].any(words => reply.contains(words))
  if not names_stool and not names_mark { return }

  mark_will_do =
    game.type_watching_mother("back").starts_with("You tiptoe") and maud_has_steps(edit game)
  expect names_mark == mark_will_do and names_stool != mark_will_do
}

test "I'm sent to my chalk mark, and not the stool, exactly when it has a quiet way out" (
  week: Week,
  day: Day,
  tries: [Try; 16],
) {
  set_time_limit(120s)  // Each hint searches the house.
  var game = Game(week, day)
  for line in tries.flat_map(tried => tried.lines()) {
    reply = game.type_watching_mother(line)
    check_retreat(game, reply)
    if advised_steps(reply) is some(route) { _ = game.type_watching_mother(route) }
    if game.is_over { return }
  }
}
