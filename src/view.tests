// The width of the sums, which needs the view's private parts.
import ./helpers/player { Player }
import ./levels { level_count }

test "in every puzzle, the letters reach every hook and the sums fit the narrowest screen" {
  set_time_limit(120s)
  var player = Player.dealt(each(0..level_count), each(0..levels.deal_count))
  expect player.press("h" + player.solution_keys()).contains("You balanced it!")
  for _ in player.app.rods() {
    player.app.move_selection(1)
    expect tui.row_width(sums(player.app)) <= least_columns
  }
}
