// The example in README.md, played as it's written.
import ../helpers/player { Player }
import ../levels { deal_count }

const readme: [u8] = embed "../../README.md"

// Returns whether README.md has this whole screen, in an indented block.
fn is_in_readme(screen: Str) -> Bool {
  readme.contains(screen.lines().map(line => Text("    {line}".trim_end())).join("\n"))
}

test "README.md's example can be followed to a win, whichever puzzle is dealt first" {
  var player = Player.dealt(0, each(0..deal_count))
  for _ in 0..15 {
    if not is_in_readme(player.look()) { _ = player.press("n") }
  }

  expect is_in_readme(player.look())
  _ = player.settle("3a")
  expect player.dips() == [:left]
  for (keys, words) in [
    ("h", "Left: 3 × 1 = 3  >  Right: nothing = 0"),
    ("1b", "You balanced it!"),
    ("\r", "2. Pick a Hook"),
  ] {
    expect player.press(keys).contains(words) and readme.contains("`{words}`")
  }

  expect player.look().count("★") == 1
}
