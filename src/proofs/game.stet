// What the mobile of a game in play is proved to carry.
part of game

// No weight that leaves the tray is lost or counted twice: the top string carries each just once.
pub proof fn mobile_carries_what_is_hung(game: Game) {
  claim weight_beneath(game.puzzle.whole, game.hung) == game.hung.sum(entry => entry else 0)

  mobile.weight_is_on_hooks(game.puzzle.whole, game.hung)

  // Each entry has a hook of its own, so the hooks hold just these entries.
  prove hooks_of(game.puzzle.whole).map(hook => weight_beneath(:hook(hook), game.hung))
    == game.hung.map(entry => Int(entry else 0))
}
