// What the child can do, and all that the screen shows. This module knows nothing about keys.
part proofs/app

import ./game { Game }
import ./levels { Deal, Level, deal_count, level_count }
import ./mobile { Rod, Weight, rods_of, turning }
import ./party { party_ticks }
import ./puzzle { Puzzle }
import ./solver
import ./swing { Tilt, is_true_tilt, swing_ticks }
import ./tips { Tip, can_win_in, next_tip }

// A reply to the last key, which is shown until the next one.
pub type Notice =
  | no_such_weight(Int)
  | already_hung(Weight)
  | pick_first
  | nothing_to_undo
  | confirm_quit

// How much of a tip the child has been given.
pub type Advice = nudge(Tip) | move(Tip)

// A win with a told move earns a small star.
pub table Star | rank: Int {
  unearned     | 0
  small        | 1
  full         | 2
}

pub type App {
  pub readonly level: Level,
  deal: Deal,
  pub readonly stars: [Star; level_count] = [:unearned; level_count],
  // The puzzle that was last dealt at each level, if a move was told in it.
  pub readonly helped: [Puzzle?; level_count] = [none; level_count],
  pub readonly game: Game,
  pub readonly picked: Weight? = none,
  // A position in `rods()`.
  pub readonly selected_rod: Size = 0,
  pub shows_help: Bool = false,
  pub notice: Notice? = none,
  pub readonly advice: Advice? = none,
  // Each rod's tilt when the last move was made, and the ticks since then.
  tilts_at_move: List<Tilt>,
  pub readonly tick: Size = swing_ticks,
}
  // A weight that's picked stays in the tray until it's hung.
  claim if @picked is some(weight) { @game.in_tray(weight) > 0 }
  claim @tilts_at_move.size == rods_of(@game.puzzle.whole).size
  // There's always a rod for the help to be about.
  claim @selected_rod < rods_of(@game.puzzle.whole).size
  // A tip is always the one for the weights that are hanging now.
  claim if @advice is some(:nudge(tip) | :move(tip)) { next_tip(@game) == tip }
  // A told move is never free, and help counts only against the puzzle that had it.
  claim if @advice is some(:move(_)) { @helped[@level] is not none }
  claim if @helped[@level] is some(puzzle) { puzzle.looks_like(@game.puzzle) }
  // No star is ever lost or made smaller.
  claim every method {
    every level, star in @stars { star.rank >= (old @stars)[level].rank }
  }
  // A star grows only by a win at its own level, and a helped puzzle never earns a full one.
  claim every method {
    every level, star in @stars {
      if star != (old @stars)[level] {
        level == @level and @game.is_won() and (star is :small or @helped[level] is none)
      }
    }
  }
  // A level's help is forgotten only when a different puzzle of that level is dealt.
  claim every method {
    every level, helped in old @helped {
      if helped is some(puzzle) and @helped[level] is none {
        level == @level and not puzzle.looks_like(@game.puzzle)
      }
    }
  }
  // Only a told move, which follows a nudge, counts as help.
  claim every method {
    every level, helped in @helped {
      if helped is not none and (old @helped)[level] is none {
        level == @level and old @advice is not none and @advice is some(:move(_))
      }
    }
  }

pub fn App.new(level: Level, deal: Deal) -> App {
  game = Game.new(levels.make_puzzle(level, deal))
  App { level, deal, tilts_at_move: List.filled(game.puzzle.whole.rods().size, 0), game }
}

pub fn App.rods(self) -> List<Rod> { @game.puzzle.whole.rods() }

pub fn App.tilts(self) -> List<Tilt> {
  // Every rod gets a tilt, and it's the one for that rod and the weights that are hanging now.
  claim result.size == rods_of(@game.puzzle.whole).size
  claim every at, rod in rods_of(@game.puzzle.whole) {
    is_true_tilt(result[at], rod, @game.hung, @tick)
  }

  // The screen never stops on a rod that's level or down on one side when it shouldn't be.
  claim if not @is_animating() {
    every at, rod in rods_of(@game.puzzle.whole) {
      result[at].sign() == turning(rod, @game.hung).sign()
    }
  }

  rods = @rods()
  List.filled_by(rods.size, at => swing.tilt_at(rods[at], @game.hung, @tilts_at_move[at], @tick))
}

pub fn App.is_animating(self) -> Bool {
  @tick < swing_ticks or (@game.is_won() and @tick < party_ticks)
}

pub fn App.next_tick(edit self) { @tick += 1 }

pub fn App.is_helped(self) -> Bool { @helped[@level] is not none }

// Every move goes through here, with the game that it leads to.
fn App.make_move(edit self, take game: Game) {
  proved require game.puzzle == @game.puzzle

  // The rods set off from where they're shown.
  (@tilts_at_move, @tick) = (@tilts(), 0)
  if game.hung != @game.hung { @advice = none }
  (@game, @picked) = (game, none)
  if @game.is_won() and @stars[@level] is not :full {
    @stars[@level] = if @is_helped() { :small } else { :full }
  }
}

// Picks a weight with this number from the tray, or else says why there isn't one.
pub fn App.pick(edit self, number: Int) {
  @picked = none
  match Weight.of(number) {
    some(weight) if @game.in_tray(weight) > 0 => @picked = weight
    some(weight) if @game.puzzle.stock(weight) > 0 => @notice = :already_hung(weight)
    else => @notice = :no_such_weight(number)
  }
}

pub fn App.move_selection(edit self, step: Int) {
  @selected_rod = (@selected_rod + step).floor_mod(@rods().size)
}

pub fn App.put_back(edit self) { @picked = none }

// Hangs the picked weight on the hook. If none is picked, it takes down the one that's there.
pub fn App.use_hook(edit self, hook: Size) {
  require hook < @game.hung.size
  claim @game.puzzle == old @game.puzzle and @picked is none
  claim every at, entry in @game.hung {
    entry == if at == hook { old @picked } else { (old @game.hung)[at] }
  }

  // It selects the rod that the hook hangs from.
  claim rods_of(@game.puzzle.whole)[@selected_rod].arms.any(arm => arm.load == :hook(hook))

  // A move that wins earns this level's star.
  claim if @game.hung != old @game.hung and @game.is_won() {
    @stars[@level]
      == if @helped[@level] is none or (old @stars)[@level] is :full { :full } else { :small }
  }

  @selected_rod =
    @game.puzzle.whole.rod_with(hook) else panic("a puzzle's hooks all hang from rods")
  if @picked is none and @game.hung[hook] is none {
    @notice = :pick_first
    return
  }

  var game = @game
  if @picked is some(weight) { game.hang(weight, hook) } else { game.take_down(hook) }
  @make_move(game)
}

pub fn App.take_all_down(edit self) {
  var game = @game
  game.take_all_down()
  @make_move(game)
}

// Takes back the last change to the hung weights.
pub fn App.undo(edit self) {
  claim if old @game.previous is some(previous) {
    @game == previous.value and @picked is none and @selected_rod == old @selected_rod
  } else {
    self == App { ..old self, notice: :nothing_to_undo }
  }

  match @game.previous {
    some(previous) => @make_move(previous.value)
    none => @notice = :nothing_to_undo
  }
}

// Gives a nudge, or tells the move if there's been a nudge already. A won game has no tip.
pub fn App.ask_for_tip(edit self) {
  claim @game == old @game
  claim if solver.wins(@game.puzzle, @game.hung) {
    self == old self
  } else {
    @advice is not none and @picked is none
  }

  tip = next_tip(@game) else return
  @picked = none
  @selected_rod = tip.rod(@game.puzzle.whole)
  @advice = if @advice is none { :nudge(tip) } else { :move(tip) }
  if @advice is some(:move(_)) { @helped[@level] = @game.puzzle }
}

fn App.start_puzzle(edit self, level: Level, deal: Deal) {
  self = App { ..App.new(level, deal), stars: @stars, helped: @helped, shows_help: @shows_help }
  if @helped[level] is some(puzzle) and not puzzle.looks_like(@game.puzzle) {
    @helped[level] = none
  }
}

pub fn App.go_to_level(edit self, level: Level) { @start_puzzle(level, @deal) }

// Deals another puzzle of this level. An easy level has few, so two deals in a row may be the same.
pub fn App.new_puzzle(edit self) {
  previous = @game.puzzle
  while @game.puzzle.looks_like(previous) { @start_puzzle(@level, (@deal + 1) % deal_count) }
}

// After the last level, there are more puzzles like it.
pub fn App.move_on(edit self) {
  if Level.of(@level + 1) is some(next) { @go_to_level(next) } else { @new_puzzle() }
}
