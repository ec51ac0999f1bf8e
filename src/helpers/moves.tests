// The keys that the tests press, and the one kind of move that all random play is made of.
import ../mobile { Weight, hook_letter }
import ../puzzle { Puzzle }

pub fn hang_keys(weight: Weight, hook: Size) -> Text { "{weight}{hook_letter(hook)}" }

// Returns the keys that win a puzzle whose hooks are bare.
pub fn solution_keys(puzzle: Puzzle) -> Text {
  var typed = ""
  for hook, entry in puzzle.solution {
    if entry is some(weight) { typed.add(hang_keys(weight, hook)) }
  }

  typed
}

// The game's keys, other than the weights' numbers and the hooks' letters. Z only ends a reply.
const command_keys = [
  "h", "?", "t", "u", "r", "n", "+", "-", "q", "z", "\r", "\x1b", "\x7f", "\t", "\x1b[Z", "\x1b[A",
  "\x1b[B", "\x1b[C", "\x1b[D",
]

// Terminals don't all send the same bytes for a key, and some keys work with or without Shift. Each
// pair has another spelling of a key, and then the one that the model knows.
const other_spellings: List<(Text, Text)> = [
  ("\x08", "\x7f"),
  ("\x1bOM", "\r"),
  ("\x1bOA", "\x1b[A"),
  ("\x1bOB", "\x1b[B"),
  ("\x1bOC", "\x1b[C"),
  ("\x1bOD", "\x1b[D"),
  ("=", "+"),
  ("_", "-"),
]

pub fn usual_spelling(key: Str) -> Text {
  for (other, usual) in other_spellings {
    if key == other { return usual }
  }

  if key.size == 1 { key.lower_ascii() } else { key }
}

// Ctrl-C ends the program and Ctrl-Z suspends it, so the game would get no key after them.
pub type PlayChar = Char where it is not ('\x03' | '\x1a')

pub fn every_key() -> List<Text> {
  chars = List.filled_by(128, byte => Char(u8(byte))).filter_map(char => PlayChar.of(char))
  var keys = chars.map(char => "{char}")
  for key in command_keys { keys.push_unique(key) }
  for (key, _) in other_spellings { keys.push_unique(key) }
  keys
}

// A place in the tray, or a hook. No puzzle has more than seven of either.
pub type Slot = Int where 0 <= it < 7

// Random keys hardly ever win, so `solve` does. A command that has a case of its own comes up more
// often than the rest.
pub type Move =
  | hang(Slot, Slot)
  | solve
  | pick(Weight)
  | use_hook(Slot)
  | help
  | tip
  | told_move
  | undo
  | command(u8)
  | character(PlayChar)
  | pause

// Returns a move's keys, one at a time. No run of moves ever quits.
pub fn Move.keys(self, puzzle: Puzzle) -> List<Text> {
  tray = puzzle.weights()
  var keys: List<Text> = match self {
    :hang(slot, hook) => ["{tray[slot % tray.size]}", "{hook_letter(hook)}"]
    :solve => "r{solution_keys(puzzle).lower_ascii()}".char_list().map(char => "{char}")
    :pick(weight) => ["{weight}"]
    :use_hook(hook) => ["{hook_letter(hook)}"]
    :help => ["h"]
    :tip => ["t"]
    :told_move => ["t", "t"]
    :undo => ["u"]
    :command(choice) => [command_keys[choice % command_keys.size]]
    :character(char) => ["{char}"]
    :pause => []
  }

  // A Z first keeps two Qs from coming in a row.
  if keys is ["q" | "Q"] { keys.insert(0, "z") }
  keys
}
