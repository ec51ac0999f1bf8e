// The rods' colors, with 256 and with 16. src/main.tests checks what the terminal is sent.
import ../helpers/moves { Move }
import ../helpers/player { Player }
import ../levels { Deal, Level }
import ../palette

test "without the help, a rod is all one color, which is green only when it balances a load" {
  var player = Player(:seesaw)
  (keys, style) = each(("", palette.wood), ("3a", palette.tilted_rod), ("3a1b", palette.level_rod))
  _ = player.settle("hh{keys}")
  expect player.mobile().rods[0].colors == (style.color, style.color)
}

test "with 16 colors, bare, tilted and level rods and the help's two sides all differ" {
  var player = Player(:wings)
  player.color_support = :ansi16
  _ = player.settle("h8d")
  _ = player.expect_true_help()
  [top, bare, selected] = player.mobile().rods.map(seen => seen.colors) else panic("it has 3 rods")
  expect top == (:red, :red) and bare == (:usual, :usual)
  expect selected == (:numbered(12), :magenta)

  _ = player.settle("1a4b2c")
  expect player.mobile().rods[0].colors == (:green, :green)
}

test "16 colors change no character on the screen" (level: Level, deal: Deal, moves: List<Move>) {
  set_time_limit(120s)
  var player = Player.dealt(level, deal)
  for move in moves.first_items(35) {
    screen = player.play(move)
    var basic = player.branch()
    basic.color_support = :ansi16
    expect basic.look() == screen
    if basic.app.shows_help { _ = basic.expect_true_help() }
  }
}
