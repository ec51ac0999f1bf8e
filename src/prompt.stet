// The one line that tells a child what just happened, or what to do next.
import extra/tui { Run }
import ./app { App, Notice }
import ./help
import ./mobile { Side, Weight }
import ./palette
import ./tips { Tip }

type Win = helped | unhelped | with_every_star

type Message =
  | reply(Notice)
  | praise(Win)
  | nudge(Tip)
  | told_move(Tip)
  | hang_picked(Weight)
  | verdict(Side?)
  | not_level
  | leave_hooks_empty
  | pick_a_weight

pub fn line(app: App) -> Run {
  message = most_pressing(app)
  style = match message {
    :reply(_) => palette.reply
    :praise(_) => palette.praise
    else => palette.plain
  }

  Run { text: words(message, app), style }
}

// There's room for just one message, so each of these covers all those below it.
fn most_pressing(app: App) -> Message {
  if app.notice is some(notice) { return :reply(notice) }
  if app.game.is_won() { return :praise(kind_of_win(app)) }
  if app.advice is some(:nudge(tip)) { return :nudge(tip) }
  if app.advice is some(:move(tip)) { return :told_move(tip) }
  if app.picked is some(weight) { return :hang_picked(weight) }
  if app.shows_help {
    return :verdict(app.rods()[app.selected_rod].heavy_side(app.game.hung))
  }

  if app.game.is_tray_empty() { return :not_level }
  if app.game.puzzle.has_spare_hooks() { return :leave_hooks_empty }
  :pick_a_weight
}

fn kind_of_win(app: App) -> Win {
  if app.is_helped() { return :helped }
  if app.stars.all(star => star is :full) { :with_every_star } else { :unhelped }
}

const goal = "Hang all the weights so that it's level."

fn words(message: Message, app: App) -> Text {
  match message {
    :reply(notice) => reply_words(notice)
    :praise(win) => "{praise_words(win)} Press Enter for the next puzzle."
    :nudge(tip) => tip.nudge_text(app.game.puzzle.whole)
    :told_move(tip) => tip.move_text(app.picked)
    :hang_picked(weight) => "Hang the {weight}: press a hook's letter, or Esc to put it back."
    :verdict(heavy_side) => help.verdict(heavy_side)
    :not_level => "Not level yet. Press a hook's letter to take its weight down."
    :leave_hooks_empty => "{goal} Some hooks will stay empty."
    :pick_a_weight => "{goal} Press a weight's number."
  }
}

fn reply_words(notice: Notice) -> Text {
  match notice {
    :no_such_weight(number) => "This puzzle has no {number}. Pick a weight from the tray."
    :already_hung(weight) => "The {weight} is hanging up. Press its letter to take it down."
    :pick_first => "Pick a weight first: press its number."
    :nothing_to_undo => "Nothing to undo."
    :confirm_quit => "Press Q again to quit, or carry on playing."
  }
}

table praise_words(win: Win) -> Str {
  :helped          => "You balanced it with a tip!"
  :unhelped        => "You balanced it!"
  :with_every_star => "You have every star!"
}
