// A Session runs the view with no terminal.
import ./division { Smallest }
import ./family
import ./occasion { Occasion }
import ./player { allowed_answers, down, left, press, render, right, up }
import ./samples { sizes }

test "the arrows choose a piece and slide its cut, and a digit hands it over" {
  var game = App.new(1, :lunch)
  _ = press(edit game, "{left}{down}{right}{right}3")
  expect game.party.division.edges == [0, 3, 10, 12] and game.party.division.plates == [0, 2, 1]

  // The selection wraps around to the last piece, and there's no fourth guest.
  _ = press(edit game, "{up}{up}{left}4")
  expect game.selected == 2
  expect game.party.division.edges == [0, 3, 9, 12] and game.party.division.plates == [0, 2, 1]
}

test "each key in the README makes its move" {
  (keys, action): (Str, Action) = each(
    (left, :slide(:left)),
    ("h", :slide(:left)),
    (right, :slide(:right)),
    ("l", :slide(:right)),
    (up, :select(:left)),
    ("k", :select(:left)),
    (down, :select(:right)),
    ("j", :select(:right)),
    ("\t", :select(:right)),
    ("1", :hand(0)),
    ("2", :hand(1)),
    ("3", :hand(2)),
    ("4", :hand(3)),
    ("5", :hand(4)),
    ("\r", :serve),
    (" ", :serve),
    ("[", :look(:left)),
    ("]", :look(:right)),
    ("w", :toggle_worksheet),
    ("u", :undo),
    ("g", :ask_to_give_up),
    ("q", :quit),
    ("?", :help),
  )

  var typed = App.new(1, :reunion)
  _ = press(edit typed, "\rl\rl\r[jl")
  var acted = copy typed
  acted.act(action)
  expect press(edit typed, keys) == press(edit acted, "")
  expect typed.selected == acted.selected and typed.party.division == acted.party.division
}

// Its proof only covers the calls that return.
test "the keys that are proved to win do so without a panic" {
  var game = App.new(4, each(Occasion.all), each(1..=3))
  _ = press(edit game, each("", "llljlll2k?", "\rkhhhhg"))
  key_in_and_win(edit game, allowed_answers(game)[0])
  expect game.party.outcome == :won
}

test "every guest can be seen, however thin their piece" {
  var game = App.new(1, :wedding)
  squeeze = each("h".repeat(19) + "j", "k" + "l".repeat(19))
  screen = press(edit game, squeeze.repeat(5))
  expect game.party.division.edges[4] - game.party.division.edges[1] == 3
  expect screen.lines()
    .any(line => family.Relative.all.all(relative => line.contains(relative.title)))
}

test "a window that's too small says so, and takes no moves" {
  var game = App.new(1, :tea)
  expect press(edit game, left, each((79, 24), (80, 23))).contains("doesn't fit")
  expect game.party.division.edges == [0, 5, 10]
}

test "any key closes the help, and does nothing else" {
  var game = App.new(1, :wedding)
  opening = press(edit game, "")
  expect opening.contains("? help  q quit")
  expect press(edit game, "?").contains("HOW TO PLAY")
  expect press(edit game, each("\r", "x", "y", "q", left)) == opening
}

test "Shift-Tab closes the help, and says no to giving up" {
  var game = App.new(1, :tea)
  opening = press(edit game, "")
  expect press(edit game, "?\x1b[Z") == opening
  expect press(edit game, "g\x1b[Zy") == opening
}

// A key of each kind, and every letter and digit that the game or the terminal gives a meaning to.
fn all_keys() -> List<Key> {
  arrows: List<Key> = [:up, :down, :left, :right, :home, :end, :page_up, :page_down]
  others: List<Key> = [:enter, :tab, :backspace, :escape, :insert, :delete, :function(1)]
  arrows + others + "hjklungyqw[]?12345 cz0Yé".char_list().map(char => Key.char(char))
}

test "a notice closes at any key, whatever is held down, and only a plain key does more" {
  set_time_limit(120s)
  var start = App.new(1, :tea)
  _ = press(edit start, each("?", "g", "\rq", ""))
  mods = each(tui.Mods.all)
  for key in all_keys() {
    is_move = start.notice is none or (start.notice != :help and key == :char('y'))
    if mods is :plain and is_move { continue }

    var game = copy start, session = ui.Session.new((80, 24))
    session.send_event(:key(key, mods))
    _ = render(edit session, edit game)

    is_terminals = mods is :ctrl and key is :char('c' | 'l' | 'z')
    expect game.notice == if is_terminals { start.notice } else { none }
    expect game.party == start.party and game.selected == start.selected
    expect session.has_quit() == (mods is :ctrl and key == :char('c'))
  }
}

// These reach every layout. test/run.stet plays on a far larger screen.
type Columns = Int where 80 <= it <= 130
type Rows = Int where 24 <= it <= 50
type Choices = List<u8> where it.size <= 50

test "no keys break the screen, at any size" (
  occasion: Occasion,
  smallest: Smallest,
  choices: Choices,
  size: (Columns, Rows),
) {
  set_time_limit(120s)
  keys = "h hhhhh l lllll j k 1 2 3 4 5 \r [ ] w u n g gy ? \rq".split(' ').list()
  var game = App.new(u64(choices.size), occasion, smallest)
  for choice in choices {
    screen = press(edit game, keys[choice % keys.size], (size.0, size.1))
    expect screen.contains("Servings") or screen.contains("HOW TO PLAY")
    expect game.selected < game.party.occasion.guests
    expect sizes(game.party.division).all(slices => slices >= smallest)
  }
}
