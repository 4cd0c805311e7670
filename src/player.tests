// Plays the game with no terminal, for the tests of the screen.
import extra/term_ui as ui
import extra/tui { Frame }
import ./app { App }
import ./puzzle { Puzzle }
import ./view

pub fn frame_after(edit game: App, keys: Str, size: (Int, Int) = (80, 24)) -> Frame {
  var session = ui.Session.new(size)
  session.send_keys(keys)
  session.render((edit provider) => with ui.View = edit provider { view.show(edit game) })
}

// Types the keys, and returns the text on the screen.
pub fn press(edit game: App, keys: Str, size: (Int, Int) = (80, 24)) -> Text {
  frame_after(edit game, keys, size).text()
}

pub fn peek(game: App) -> Puzzle {
  var abandoned = copy game.party
  abandoned.give_up()
  abandoned.revealed() else panic("the party is over")
}
