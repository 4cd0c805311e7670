// Plays the game with no terminal, for the tests of the screen.
import extra/term_ui as ui
import extra/tui { Frame }
import ./app { App }
import ./division { Division }
import ./puzzle { Puzzle }
import ./samples { sizes }
import ./solver
import ./view

pub const up = "\x1b[A"
pub const down = "\x1b[B"
pub const right = "\x1b[C"
pub const left = "\x1b[D"

pub fn frame_after(edit game: App, keys: Str, size: (Int, Int) = (80, 24)) -> Frame {
  var session = ui.Session.new(size)
  session.send_keys(keys)
  session.render((edit provider) => with ui.View = edit provider { view.show(edit game) })
}

// Types the keys, and returns the text on the screen.
pub fn press(edit game: App, keys: Str, size: (Int, Int) = (80, 24)) -> Text {
  frame_after(edit game, keys, size).text()
}

// Types the keys, and returns the slices in each piece.
pub fn sizes_after(edit game: App, keys: Str) -> List<Int> {
  _ = press(edit game, keys)
  sizes(game.party.division)
}

// Types the keys, and returns whether they ended the game.
pub fn quits_at(edit game: App, keys: Str, size: (Int, Int) = (80, 24)) -> Bool {
  var session = ui.Session.new(size)
  session.send_keys(keys)
  _ = session.render((edit provider) => with ui.View = edit provider { view.show(edit game) })
  session.has_quit()
}

pub fn peek(game: App) -> Puzzle {
  var abandoned = copy game.party
  abandoned.give_up()
  abandoned.revealed() else panic("the party is over")
}

// The fair answers that have no slivers.
pub fn allowed_answers(game: App) -> List<Division> {
  solver.fair_answers(peek(game))
    .filter(answer => sizes(answer).all(size => size >= game.party.smallest))
}

// Wins the party, unless it's already over.
pub fn win(edit game: App) {
  if game.party.outcome is none { view.key_in_and_win(edit game, allowed_answers(game)[0]) }
}
