// The help and the questions last until the next key.
import extra/term_ui as ui
import extra/tui { Key }
import ./app { App }
import ./player { left, press, render }

test "any key closes the help, and does nothing else" {
  var game = App.new(1, :wedding)
  opening = press(edit game, "")
  expect opening.contains("? help  q quit")
  expect press(edit game, "?").contains("HOW TO PLAY")
  expect press(edit game, each("\r", "x", "y", "q", left)) == opening
}

test "Shift-Tab closes the help, and says no to giving up" {
  var game = App.new(1, :tea)
  opening = press(edit game, "")
  expect press(edit game, "?\x1b[Z") == opening
  expect press(edit game, "g\x1b[Zy") == opening
}

// A key of each kind, and every letter and digit that the game or the terminal gives a meaning to.
fn all_keys() -> List<Key> {
  arrows: List<Key> = [:up, :down, :left, :right, :home, :end, :page_up, :page_down]
  others: List<Key> = [:enter, :tab, :backspace, :escape, :insert, :delete, :function(1)]
  arrows + others + "hjklungyqw[]?12345 cz0Yé".char_list().map(char => Key.char(char))
}

test "a notice closes at any key, whatever is held down, and only a plain key does more" {
  set_time_limit(120s)
  var start = App.new(1, :tea)
  _ = press(edit start, each("?", "g", "\rq", ""))
  mods = each(tui.Mods.all)
  for key in all_keys() {
    is_move = start.notice is none or (start.notice != :help and key == :char('y'))
    if mods is :plain and is_move { continue }

    var game = copy start, session = ui.Session.new((80, 24))
    session.send_event(:key(key, mods))
    _ = render(edit session, edit game)

    is_terminals = mods is :ctrl and key is :char('c' | 'l' | 'z')
    expect game.notice == if is_terminals { start.notice } else { none }
    expect game.party == start.party and game.selected == start.selected
    expect session.has_quit() == (mods is :ctrl and key == :char('c'))
  }
}
