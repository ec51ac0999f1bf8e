// The nudges and told moves that T gives.
import ../helpers/moves { Move, Slot }
import ../helpers/player { Player, Verdict }
import ../helpers/screen { tip_on, tray, weights_in }
import ../levels { Deal, Level }
import ../mobile { Weight }

test "T leads out of a dead end, with a nudge and then the move" {
  var player = Player(:wings)
  _ = player.settle("2a8b")
  expect player.dips()[1] is none
  key = each("t", "T")
  expect player.hear(key) == "A weight has to move. Think about A and B."
  for _ in 0..2 { expect player.hear(key) == "Take the 2 down: press A." }
  expect player.hear("att") == "Take the 8 down: press B."
  expect player.hear("bt") == "So far so good. Think about A and B."
  for keys in ["t", "h", "1"] { expect player.hear(keys) == "Hang the 1 on A." }
  expect player.hear("a") == Verdict.left_dips.words
}

test "T puts back the picked weight and selects its rod, and after a win it does nothing" {
  var player = Player(:wings)
  expect player.hear("1a4b8t") == "So far so good. Think about C and D."
  seen = player.read_screen()
  expect seen.picked is none and seen.selected_rod == 2 and seen.hung == [1, 4, none, none]
  won = player.press("2c8d")
  expect won.count("★") == 1 and player.press("t") == won and player.press("t") == won
}

test "a tip aims at the win that keeps the most, and then at the one with smaller weights first" {
  var player = Player(:two_ways)
  expect player.hear("t") == "So far so good. Think about A, B, C and D."
  expect player.hear("t") == "Hang the 2 on A."
  expect player.hear("6ctt") == "Hang the 3 on A."
  expect player.hear("r2a4b6ctt") == "Take the 2 down: press A."
  expect player.hear("r2a4btt") == "Take the 4 down: press B."
}

test "in a tie between wins, an empty hook counts as 0" {
  var player = Player(:spare_hooks)
  expect not player.look().contains("Tab rod")
  expect player.hear("tt") == "Hang the 6 on B."
  expect player.hear("2att") == "Hang the 6 on C."
}

test "the tips start from the lowest rods" {
  var player = Player(:grand_mobile)
  expect player.hear("2at") == "A weight has to move. Think about A."
  expect player.hear("t") == "Take the 2 down: press A."
  _ = player.press("a")
  for (weight, hook) in [(4, 'C'), (8, 'D'), (6, 'E'), (2, 'F'), (8, 'B'), (2, 'G'), (6, 'A')] {
    expect player.hear("tt") == "Hang the {weight} on {hook}."
    _ = player.press("{weight}{hook}")
  }

  expect player.star() == '✦'
}

test "a passing reply covers a tip until the next key" {
  var player = Player(:wings)
  (key, reply) = each(("q", "Press Q again"), ("7", "has no 7"), ("a", "Pick a"), ("u", "Nothing"))
  nudge = player.hear("t")
  expect player.hear(key).contains(reply) and player.hear("z") == nudge
  expect player.hear("{key}t") == "Hang the 1 on A."
}

test "a tip lasts until the hung weights or the puzzle change, even if they change back" {
  var player = Player(:grand_mobile)
  nudge = player.hear("2at")
  expect player.hear(each("2a", "+", "\t", "\r", "4\x7f")) == nudge
  expect tip_on(player.press(each("4bu", "ru", "-+2a"))) is none and player.hear("t") == nudge
}

test "a tip to take a weight down starts with Esc while another is picked" {
  var player = Player(:three)
  expect player.hear("4att") == "Take the 4 down: press A."
  expect player.hear("1") == "Take the 4 down: press Esc, then A."
  expect player.read_screen().picked == 1
  expect player.hear(each("\x1b", "\x7f", "t", "7z")) == "Take the 4 down: press A."
  _ = player.press("a")
  expect player.mobile().hung == [none, none, none]
}

test "a tip to take a weight down starts with Esc while its twin is picked" {
  var player = Player(:twins)
  expect player.hear("2ctt2") == "Take the 2 down: press Esc, then C."
  expect player.hear("t") == "Take the 2 down: press C." and player.read_screen().picked is none
  _ = player.press("c")
  expect player.mobile().hung == [none, none, none]
}

test "a picked weight doesn't change a nudge, or a tip to hang a weight" {
  var player = Player(:three)
  expect player.hear("tt4") == "Hang the 1 on A."
  _ = player.press("1a")
  expect player.mobile().hung == [1, none, none]
  expect player.hear("4at1") == "A weight has to move. Think about A, B and C."
}

test "a hook's letter hangs the picked weight, whatever the tip says" {
  var player = Player(:three)
  expect tray(player.press("4att1a")) == "▌·▐4▌▐5▌▐" and player.mobile().hung == [1, none, none]
}

// Returns the keys that a told move names, in order, and what hangs once that move is made. It goes
// by the words alone.
fn read_told_move(said: Str, take hung: List<Weight?>) -> (List<Text>, List<Weight?>) {
  words = said.words().map(word => Text(word.trim_chars(ascii_set(".,:"))))
  letter = words[words.size - 1]
  hook = "ABCDEFG".find_bytes(letter) else panic("it names no hook")
  [weight] = weights_in(said) else panic("it names no weight")
  if words[0] == "Hang" {
    hung[hook] = weight
    return (["{weight}", letter], hung)
  }

  expect words[0] == "Take" and hung[hook] == weight
  hung[hook] = none
  named = words[(words.find("press") else panic("it names no key")) + 1..]
  (named.filter(word => word != "then").map(word => word.replace("Esc", "\x1b")), hung)
}

test "doing just what a told move says makes that move, whatever has been picked since" (
  level: Level,
  deal: Deal,
  hangs: List<(Slot, Slot)>,
  afterward: List<Move>,
) {
  set_time_limit(120s)
  var player = Player.dealt(level, deal)
  for (slot, hook) in hangs.first_items(10) { _ = player.play(:hang(slot, hook)) }
  _ = player.press("tt")
  for move in afterward.first_items(2) { _ = player.play(move) }

  // Z ends any passing reply.
  for typed in ["z"] + player.app.game.puzzle.weights().map(weight => "{weight}z") {
    var child = player.branch()
    said = tip_on(child.press(typed)) else continue
    if said.contains("Think about") { continue }

    (told_keys, expected) = read_told_move(said, child.mobile().hung)
    for key in told_keys { _ = child.press(key) }
    expect child.mobile().hung == expected
  }
}
