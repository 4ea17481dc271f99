// Reads what the player types.
import ./house { Direction }
import ./music { Intent }
import ./walk { Move }

pub type Command =
  | walk(List<Move>)
  | undo(Size)
  | stool
  | chalk
  | back
  | hint
  | book
  | look
  | help
  | quit
  | unknown

pub fn parse(line: Str) -> Command {
  typed = line.trim().lower_ascii()
  match typed {
    "" | "look" | "l" => :look
    "undo" => :undo(1)
    _ if typed.chars.all(letter => letter == 'u') => :undo(typed.size)
    "stool" => :stool
    "chalk" => :chalk
    "back" => :back
    "hint" => :hint
    "book" => :book
    "help" | "h" | "?" => :help
    "quit" | "q" => :quit
    else => parse_advice(typed) else :unknown
  }
}

// Reads the two kinds of line that Maud's hint can give. Like her hint, they may end in a full
// stop.
fn parse_advice(typed: Str) -> Command? {
  words = typed.trim_suffix(".").words().list()
  match words {
    ["undo", digits] | ["undo", digits, "step" | "steps"] => :undo(try parse_count(digits))
    else => :walk(try parse_moves(words))
  }
}

fn parse_count(digits: Str) -> Size? {
  // No walk is as long as the largest Size, so any count from there up does the same thing.
  count = try digits.bytes.parse_size_clamped()
  if count > 0 { count } else { none }
}

// One slip spoils the whole line, so that a typing mistake never moves anyone.
fn parse_moves(words: [Str]) -> List<Move>? {
  var moves = List<Move>(), intent = Intent.carry_on
  for letter in words.map(word => abbreviated(word)).join("").chars {
    if letter == 'r' and intent is :carry_on {
      intent = :go_back
      continue
    }

    direction = try Direction.all.first_where(each => each.letter == "{letter}")
    moves.push(Move { direction, intent })
    intent = :carry_on
  }

  if intent is :carry_on and not moves.is_empty() { moves } else { none }
}

fn abbreviated(word: Str) -> Text {
  if Direction.from_name(word) is some(direction) { direction.letter } else { word }
}
