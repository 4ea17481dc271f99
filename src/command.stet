// Reads what the player types.
import ./house { Direction }
import ./music { Intent }
import ./walk { Move }

pub type Command = walk(List<Move>) | undo(Size) | stool | hint | look | help | quit | unknown

pub fn parse(line: Str) -> Command {
  typed = line.trim().lower_ascii()
  match typed {
    "" | "look" | "l" => :look
    "undo" => :undo(1)
    _ if typed.chars.all(letter => letter == 'u') => :undo(typed.size)
    "stool" => :stool
    "hint" => :hint
    "help" | "h" | "?" => :help
    "quit" | "q" => :quit
    else => :walk(parse_moves(typed) else return :unknown)
  }
}

// One slip spoils the whole line, so that a typing mistake never moves anyone.
fn parse_moves(typed: Str) -> List<Move>? {
  var moves = List<Move>(), intent = Intent.carry_on
  for letter in typed.words().map(word => abbreviated(word)).join("").chars {
    if letter == 'r' and intent is :carry_on {
      intent = :go_back
      continue
    }

    direction = try Direction.all.first_where(each => each.letter == "{letter}")
    moves.push(Move { direction, intent })
    intent = :carry_on
  }

  if intent is :carry_on { moves } else { none }
}

fn abbreviated(word: Str) -> Text {
  if Direction.from_name(word) is some(direction) { direction.letter } else { word }
}
