// On a slow link, an arrow's Esc can arrive well before its [ and its letter.
import extra/term_ui as ui
import ./app { App }
import ./player { down, left, press, press_slowly, render, right, up }
import ./samples { sizes }

const escape = "\x1b"

test "an arrow that arrives in parts isn't a [, but a [ after it or after the help is" {
  (parts, expected, heading): (List<Str>, List<Int>, Str) = each(
    ([escape, "[C"], [6, 2, 4], "Serving 2 of 2"),
    ([escape, "[C", "["], [4, 4, 4], "Serving 1 of 2"),
    (["?", escape, "["], [4, 4, 4], "Serving 1 of 2"),
  )
  var game = App.new(11, :lunch)
  _ = press(edit game, "\r{right}\r{right}")
  expect press_slowly(edit game, parts).contains(heading) and sizes(game.party.division) == expected
}

// It has enough servings for each [ to show, and changes that haven't been served.
fn busy_game() -> App {
  var game = App.new(11, :lunch)
  _ = press(edit game, "\r2\r1\r2\r1\r{right}")
  game
}

test "any arrow that's split anywhere changes nothing, however often it comes" {
  (arrow, at) = (each(up, down, left, right), each(1..=2))
  var game = busy_game()
  before = press(edit game, "")
  expect press_slowly(edit game, [arrow[..at], arrow[at..], arrow[..at], arrow[at..]]) == before
}

// The last three are a key that means nothing, Shift-Tab and Ctrl-L.
const keys: List<Text> = [escape, "[", "]", right, "?", "g", "q", "C", "\x1b[Z", "\x0c"]

test "an Esc that closes nothing cancels a [ just after it, and no other key" {
  set_time_limit(120s)
  (start, first) = (busy_game(), each(keys))
  for second in keys {
    for third in keys {
      typed: List<Str> = [first, second, third, "["]

      // This game is given only the keys that should count.
      var expected = copy start, is_stray = false
      for key in typed {
        is_canceled = is_stray and key == "["
        is_stray = key == escape and expected.notice is none
        if not is_stray and not is_canceled { _ = press(edit expected, key) }
      }

      var game = copy start
      expect (typed, press_slowly(edit game, typed)) == (typed, press(edit expected, ""))
      expect game.party == expected.party
    }
  }
}

test "the key before a [ is remembered through a wait, a redraw and too small a window" {
  var game = busy_game(), session = ui.Session.new((80, 24))
  between = each("", "x")
  for (columns, part) in [(each(80, 40), escape), (each(80, 40), between), (80, "[")] {
    session.resize((columns, 24))
    session.advance(1m)
    session.send_keys(part)
    _ = render(edit session, edit game)
  }

  expect game.party.in_view == if between.is_empty() { 5 } else { 4 }
}
