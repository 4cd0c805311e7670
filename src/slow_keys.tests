// On a slow link, an arrow's Esc can arrive well before its [ and its letter.
import extra/term_ui as ui
import ./app { App }
import ./player { press, right }
import ./samples { sizes }
import ./view

const escape = "\x1b"

// Each part arrives after a pause, so it's read without the next. Returns the text on the screen.
fn press_slowly(edit game: App, parts: [Str]) -> Text {
  var session = ui.Session.new((80, 24))
  for part in parts { session.send_keys(part) }
  session.render((edit provider) => with ui.View = edit provider { view.show(edit game) }).text()
}

test "an arrow that arrives in parts isn't a [, but a [ after it or after the help is" {
  (parts, expected, heading): (List<Str>, List<Int>, Str) = each(
    ([escape, "[C"], [6, 2, 4], "Serving 2 of 2"),
    ([escape, "[C", "["], [4, 4, 4], "Serving 1 of 2"),
    (["?", escape, "["], [4, 4, 4], "Serving 1 of 2"),
  )
  var game = App.new(11, :lunch)
  _ = press(edit game, "\r{right}\r{right}")
  expect press_slowly(edit game, parts).contains(heading) and sizes(game.party.division) == expected
}
