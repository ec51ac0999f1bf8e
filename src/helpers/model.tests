// A plain version of the game, written from README.md's table of keys and from NOTES.md.
import ../levels { level_count }
import ../mobile { Load, Weight }
import ./plain { heavier_side, tip_for, ways_to_win }
import ./reading { SeenMobile }

// What a child can tell from the screen. `level` counts from 1, as the screen does.
pub data Model {
  level: Int,
  stars: [Char; level_count] = ['☆'; level_count],
  hung: List<Weight?> = [],
  tray: List<Weight> = [],
  picked: Weight? = none,
  selected_rod: Int = 0,
  shows_help: Bool = false,
  is_won: Bool = false,
  memory: Memory = Memory {},
}

// What the screen may not show.
pub data Memory {
  // The hooks and the tray before each step.
  steps: List<(List<Weight?>, List<Weight>)> = [],
  // As it reads while nothing is picked.
  tip: Text? = none,
  // The mobile and the tray that were last dealt at each level, and the levels where those had
  // help.
  dealt: Map<Int, (Load, List<Weight>)> = Map(),
  helped: Set<Int> = Set(),
}

pub fn Model.on_screen(self) -> Model { Model { ..self, memory: Memory {} } }

// Returns the tip as it reads now.
pub fn Model.tip(self) -> Text? {
  @memory.tip.map(tip => if @picked is none {
    tip
  } else {
    tip.replace("press ", "press Esc, then ")
  })
}

// Starts a puzzle with bare hooks and these weights.
pub fn Model.start(edit self, mobile: SeenMobile, take tray: List<Weight>) {
  var memory = Memory { dealt: @memory.dealt, helped: @memory.helped }
  if memory.dealt.get(@level) != (mobile.whole, tray) { memory.helped.swap_remove(@level) }
  memory.dealt[@level] = (mobile.whole, tray)

  hung = List.filled<Weight?>(mobile.hung.size, none)
  self = Model { level: @level, stars: @stars, shows_help: @shows_help, hung, tray, memory }
}

// Only the shape of `mobile` is used. Returns true if the key brings another puzzle.
pub fn Model.press(edit self, key: Str, mobile: SeenMobile, sees_puzzle: Bool) -> Bool {
  if not sees_puzzle and key != "+" and key != "-" { return false }

  (level, rod_count) = (@level, mobile.rods.size)
  (hung, tray) = (copy @hung, copy @tray)
  match key {
    "n" => return true
    "\r" if @is_won => {
      @level = min(@level + 1, level_count)
      return true
    }
    "+" => @level = min(@level + 1, level_count)
    "-" => @level = max(@level - 1, 1)
    "h" | "?" => @shows_help = not @shows_help
    "\t" | "\x1b[B" | "\x1b[C" => @selected_rod = (@selected_rod + 1) % rod_count
    "\x1b[Z" | "\x1b[A" | "\x1b[D" => @selected_rod = (@selected_rod + rod_count - 1) % rod_count
    "\x1b" | "\x7f" => @picked = none
    "r" => {
      @picked = none
      for hook in 0..@hung.size { @take_down(hook) }
    }
    "t" if not @is_won => @ask_for_tip(mobile)
    "u" => if @memory.steps.pop() is some(step) { (@hung, @tray, @picked) = (step.0, step.1, none) }
    else => {
      if key.to_int() is some(number) { @picked = @tray.first_where(weight => weight == number) }
      if "abcdefg".find_bytes(key) is some(hook) and hook < @hung.size { @use_hook(hook, mobile) }
    }
  }

  if @hung != hung and key != "u" { @memory.steps.push((hung, tray)) }
  if @hung != hung { @memory.tip = none }
  @is_won = @tray.is_empty() and mobile.rods.all(seen => heavier_side(seen.rod, @hung) is none)
  if @is_won and not @memory.helped.has(level) { @stars[level - 1] = '★' }
  if @is_won and @stars[level - 1] == '☆' { @stars[level - 1] = '✦' }
  @level != level
}

fn Model.ask_for_tip(edit self, mobile: SeenMobile) {
  rods = mobile.rods.map(seen => seen.rod)
  wins = ways_to_win(rods, @hung.size, @tray + @hung.filter_map(entry => entry))
  tip = tip_for(rods, wins, @hung)
  @memory.tip = if @memory.tip is none { tip.nudge } else { tip.move }
  if @memory.tip == tip.move { @memory.helped.add(@level) }
  (@selected_rod, @picked) = (tip.rod, none)
}

fn Model.use_hook(edit self, hook: Size, mobile: SeenMobile) {
  for at, seen in mobile.rods {
    if seen.rod.arms.any(arm => arm.load == :hook(hook)) { @selected_rod = at }
  }

  @take_down(hook)
  weight = @picked.take() else return
  _ = @tray.remove(@tray.find(weight) else panic("a picked weight is in the tray"))
  @hung[hook] = weight
}

fn Model.take_down(edit self, hook: Size) {
  if @hung[hook].take() is some(weight) { @tray.push(weight) }
  @tray.sort()
}
