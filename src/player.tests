// Plays the game with no terminal, for the tests of the screen.
import extra/term_ui as ui
import extra/tui { Frame }
import ./app { App }
import ./division { Division }
import ./keyboard
import ./puzzle { Puzzle }
import ./samples { sizes }
import ./solver
import ./view

pub const up = "\x1b[A"
pub const down = "\x1b[B"
pub const right = "\x1b[C"
pub const left = "\x1b[D"

// Runs the view on all that the session has been sent.
pub fn render(edit session: ui.Session, edit game: App) -> Frame {
  session.render((edit provider) => with ui.View = edit provider { view.show(edit game) })
}

data Response { frame: Frame, has_quit: Bool }

// Each part arrives after a pause, so it's read without the next.
fn response_to(edit game: App, parts: [Str], size: (Int, Int) = (80, 24)) -> Response {
  var session = ui.Session.new(size)
  for part in parts { session.send_keys(part) }
  frame = render(edit session, edit game)
  Response { frame, has_quit: session.has_quit() }
}

pub fn frame_after(edit game: App, keys: Str, size: (Int, Int) = (80, 24)) -> Frame {
  response_to(edit game, [keys], size).frame
}

// Types the keys, and returns the text on the screen.
pub fn press(edit game: App, keys: Str, size: (Int, Int) = (80, 24)) -> Text {
  frame_after(edit game, keys, size).text()
}

// The same, with a pause before each part.
pub fn press_slowly(edit game: App, parts: [Str]) -> Text {
  response_to(edit game, parts).frame.text()
}

// Types the keys, and returns the slices in each piece.
pub fn sizes_after(edit game: App, keys: Str) -> List<Int> {
  _ = press(edit game, keys)
  sizes(game.party.division)
}

// Types the keys, and returns whether they ended the game.
pub fn quits_at(edit game: App, keys: Str, size: (Int, Int) = (80, 24)) -> Bool {
  response_to(edit game, [keys], size).has_quit
}

// The cake and the secret tastes.
pub fn peek(game: App) -> Puzzle {
  var abandoned = copy game.party
  abandoned.give_up()
  abandoned.revealed() else panic("the party is over")
}

// The fair answers that have no slivers.
pub fn allowed_answers(game: App) -> List<Division> {
  solver.fair_answers(peek(game))
    .filter(answer => sizes(answer).all(size => size >= game.party.smallest))
}

// Lays the cake out by keys alone. A cut may be blocked until its neighbors have moved.
pub fn arrange(edit game: App, target: Division) {
  for _ in 0..target.guests() * target.guests() {
    distance = target.edges[game.knife()] - game.party.division.edges[game.knife()]
    slides = (if distance < 0 { left } else { right }).repeat(distance.abs())
    _ = press(edit game, "{slides}{target.holder(game.selected) + 1}{down}")
  }
}

// Leaves the party one Enter short of a win.
pub fn arrange_to_win(edit game: App) { arrange(edit game, allowed_answers(game)[0]) }

// Wins the party, unless it's already over.
pub fn win(edit game: App) {
  if game.party.outcome is none { keyboard.key_in_and_win(edit game, allowed_answers(game)[0]) }
}
