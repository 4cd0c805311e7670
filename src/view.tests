// A Session runs the view with no terminal.
import random
import ./cake
import ./division { Smallest }
import ./family
import ./occasion { Occasion }
import ./player {
  allowed_answers, arrange, arrange_to_win, down, frame_after, left, peek, press, render, right,
  sizes_after, up,
}
import ./samples { model_worth, sizes }
import ./screen_reader { screen_after }
import ./solver
import ./speech
import ./tastes { Feeling }

test "the arrows choose a piece and slide its cut, and a digit hands it over" {
  var game = App.new(1, :lunch)
  _ = press(edit game, "{left}{down}{right}{right}3")
  expect game.party.division.edges == [0, 3, 10, 12] and game.party.division.plates == [0, 2, 1]

  // The selection wraps around to the last piece, and there's no fourth guest.
  _ = press(edit game, "{up}{up}{left}4")
  expect game.selected == 2
  expect game.party.division.edges == [0, 3, 9, 12] and game.party.division.plates == [0, 2, 1]
}

test "no slide leaves a piece with fewer than 2 slices, if that's the smallest" {
  var game = App.new(11, :lunch, smallest: 2)
  expect sizes_after(edit game, "") == [4, 4, 4] and top_line(edit game, "").contains("Min 2")
  expect sizes_after(edit game, left.repeat(3)) == [2, 6, 4]
  expect sizes_after(edit game, right.repeat(5)) == [6, 2, 4]
  expect sizes_after(edit game, "{down}{left}") == [6, 2, 4]
  expect sizes_after(edit game, right.repeat(3)) == [6, 4, 2]
}

test "the wedding's cuts can still move when the smallest piece is 3" {
  var game = App.new(1, :wedding, smallest: 3)
  expect sizes_after(edit game, "") == [3, 4, 4, 4, 4]
  expect sizes_after(edit game, left) == [3, 4, 4, 4, 4]
  expect sizes_after(edit game, "{right}{right}") == [4, 3, 4, 4, 4]
  expect sizes_after(edit game, "{up}{right}{right}") == [4, 3, 4, 5, 3]
}

test "a slide that's stopped isn't a change" {
  var game = App.new(1, :wedding, smallest: 3)
  served = press(edit game, "\r")
  expect press(edit game, left) == served and served.contains("Serving 1 of 1. The guests say:")
  expect press(edit game, "\r").contains("Servings 1 ")
}

test "the smallest piece lasts through a new cake" {
  var game = App.new(21, :tea, smallest: 3)
  expect sizes_after(edit game, "gyn") == [5, 5] and top_line(edit game, "").contains("Min 3")
  expect sizes_after(edit game, left.repeat(4)) == [3, 7]
}

test "every party can be won without slivers, and giving up doesn't show one" {
  set_time_limit(120s)
  smallest = each(2, 3)
  var game = App.new(u64(each(0..4)), :tea, smallest)
  for occasion in Occasion.all {
    expect sizes_after(edit game, "gy").all(size => size >= smallest)
    expect game.party.revealed() is some(secrets) and secrets.is_fair(game.party.division)
    expect sizes_after(edit game, "n" + left.repeat(9))[0] == smallest

    arrange_to_win(edit game)
    expect game.party.occasion == occasion and press(edit game, "\r").contains("No envy")
    _ = press(edit game, "n")
  }
}

fn top_line(edit game: App, keys: Str) -> Text {
  press(edit game, keys).lines()[0].words().list().join(" ")
}

test "the top line shows a smallest piece of 2 or 3, and cuts nothing off" {
  (occasion, smallest) = (each(Occasion.all), each(1..=3))
  var game = App.new(1, occasion, smallest)
  title = "Cake Without Envy Party {Int(occasion) + 1}: {occasion.title}"
  rule = ["", " Min 2", " Min 3"][smallest - 1]
  for (keys, servings) in [("", 0), ("2\r1\r2\r1\r2\r1\r2\r1\r2\r1\r", 10), ("gy", 10), ("n", 0)] {
    expect top_line(edit game, keys) == "{title}{rule} Servings {servings} Par {occasion.par} ★ 0"
  }
}

test "with a smallest piece of 1, a single slice can still win" {
  var game = App.new(11, :lunch), explicit = App.new(11, :lunch, smallest: 1)
  for key in ["", "3", left, left, left, down, left, left, "\r"] {
    expect frame_after(edit game, key).runs() == frame_after(edit explicit, key).runs()
  }

  expect sizes(game.party.division) == [1, 5, 6] and not top_line(edit game, "").contains("Min")
  expect press(edit game, "").contains("No envy, in 1 serving!")
}

test "each key in the README makes its move" {
  (keys, action): (Str, Action) = each(
    (left, :slide(:left)),
    ("h", :slide(:left)),
    (right, :slide(:right)),
    ("l", :slide(:right)),
    (up, :select(:left)),
    ("k", :select(:left)),
    (down, :select(:right)),
    ("j", :select(:right)),
    ("\t", :select(:right)),
    ("1", :hand(0)),
    ("2", :hand(1)),
    ("3", :hand(2)),
    ("4", :hand(3)),
    ("5", :hand(4)),
    ("\r", :serve),
    (" ", :serve),
    ("[", :look(:left)),
    ("]", :look(:right)),
    ("w", :toggle_worksheet),
    ("u", :undo),
    ("g", :ask_to_give_up),
    ("q", :quit),
    ("?", :help),
  )

  var typed = App.new(1, :reunion)
  _ = press(edit typed, "\rl\rl\r[jl")
  var acted = copy typed
  acted.act(action)
  expect press(edit typed, keys) == press(edit acted, "")
  expect typed.selected == acted.selected and typed.party.division == acted.party.division
}

// Its proof only covers the calls that return.
test "the keys that are proved to win do so without a panic" {
  var game = App.new(4, each(Occasion.all), each(1..=3))
  _ = press(edit game, each("", "llljlll2k?", "\rkhhhhg"))
  key_in_and_win(edit game, allowed_answers(game)[0])
  expect game.party.outcome == :won
}

test "every guest can be seen, however thin their piece" {
  var game = App.new(1, :wedding)
  squeeze = each("h".repeat(19) + "j", "k" + "l".repeat(19))
  screen = press(edit game, squeeze.repeat(5))
  expect game.party.division.edges[4] - game.party.division.edges[1] == 3
  expect screen.lines()
    .any(line => family.Relative.all.all(relative => line.contains(relative.title)))
}

test "a window that's too small says so, and takes no moves" {
  var game = App.new(1, :tea)
  expect press(edit game, left, each((79, 24), (80, 23))).contains("doesn't fit")
  expect game.party.division.edges == [0, 5, 10]
}

test "serving shows every guest's remark in full" {
  var game = App.new(u64(each(0..10)), each(:lunch, :wedding))
  screen = press(edit game, "\r")
  serving = game.party.last_serving() else panic("it was just served")
  for guest, said in serving.remarks {
    expect screen.contains(speech.complaint_or_thanks(family.seated(guest), said))
    expect screen.contains(speech.reason(said))
  }

  expect screen.count("✗ envious") == serving.remarks.count(said => said.is_envious)
}

test "serving the same plates twice running counts once" {
  var game = App.new(1, :wedding)
  expect press(edit game, "\r\r ").contains("Servings 1")
  expect press(edit game, "l\r").contains("Servings 2")
}

test "old remarks are marked as old until the change is undone" {
  var game = App.new(1, :lunch)
  served = press(edit game, "\r")
  changed = press(edit game, "l2")
  expect changed.contains("before your changes") and changed.count("(o.o)") == 3
  expect press(edit game, "u") == served.replace(
    "3 guests want another plate. Slide a cut or swap some pieces.",
    "Press ] for the cuts that you haven't served.",
  )
}

test "the notebook shows what a clue gave away, and no other taste" {
  var game = App.new(u64(each(0..10)), :wedding)
  before = screen_after(edit game, "")
  after = screen_after(edit game, "\r")
  serving = game.party.last_serving() else panic("it was just served")
  for guest, said in serving.remarks {
    var expected: List<Text> = ["+1", "?", "?", "?", "?", "?", "?"]
    expect before.noted_tastes(guest) == expected
    if said.clue is :taste(topping, feeling) {
      expected[Int(topping) + 1] = ["+5", "+2", "0", "-3"][Int(feeling)]
    }

    expect after.noted_tastes(guest) == expected
  }
}

test "any fair answer can be keyed in, wins, and reveals what each piece is worth to everyone" {
  set_time_limit(120s)
  start = App.new(7, each(Occasion.all))
  secrets = peek(start)
  for answer in allowed_answers(start) {
    var game = copy start
    arrange(edit game, answer)
    expect game.party.division == answer and game.party.outcome is none

    screen = screen_after(edit game, "\r")
    expect screen.contains("No envy, in 1 serving!")
    for guest, eater in secrets.guests {
      expect screen.worths(guest) == List.filled_by(answer.guests(), piece => {
        worth = model_worth(eater, secrets.cake[answer.edges[piece]..answer.edges[piece + 1]])
        if piece == answer.plates[guest] { "[{worth}]" } else { "{worth}" }
      })

      expect not screen.noted_tastes(guest).has("?")
    }

    expect screen_after(edit game, "l2u\r") == screen
  }
}

test "each win leads to the next party, and the stars add up" {
  var game = App.new(2, :tea)
  for at, occasion in Occasion.all {
    opening = press(edit game, "")
    expect opening.contains(occasion.title) and press(edit game, "n") == opening

    arrange_to_win(edit game)
    expect press(edit game, "\r").contains("★★★ No envy")
    expect press(edit game, "n").contains("★ {3 * (at + 1)}")
  }

  expect game.party.occasion == :wedding and game.party.servings() == 0
}

test "a win earns three stars within par, two within twice par, and otherwise one" {
  (servings, stars): (Int, Str) = each((5, "★★★"), (6, "★★☆"), (10, "★★☆"), (11, "★☆☆"))
  var game = App.new(1, :lunch)

  // The opening cuts are never fair, so passing their pieces around can't win.
  for serving in 1..servings { _ = press(edit game, "{serving % 2 + 1}\r") }
  arrange_to_win(edit game)

  won = press(edit game, "\r")
  expect won.contains("{stars} No envy, in {servings} servings!")
  expect won.contains("Servings {servings}  Par 5  ★ {stars.count("★")}")
  expect press(edit game, "ngyn").contains("Servings 0  Par 6  ★ {stars.count("★")}")
}

test "giving up needs a yes, earns nothing, and leads to a new cake for the same party" {
  var game = App.new(1, :lunch)
  opening = press(edit game, "")
  secrets = peek(game)
  expect press(edit game, "y") == opening
  expect press(edit game, "g").contains("Give up")
  expect press(edit game, "\r") == opening
  expect press(edit game, "gy").contains("No stars") and secrets.is_fair(game.party.division)
  expect press(edit game, "n").contains("★ 0")
  expect game.party.occasion == :lunch and peek(game) != secrets
}

test "any key closes the help, and does nothing else" {
  var game = App.new(1, :wedding)
  opening = press(edit game, "")
  expect opening.contains("? help  q quit")
  expect press(edit game, "?").contains("HOW TO PLAY")
  expect press(edit game, each("\r", "x", "y", "q", left)) == opening
}

test "Shift-Tab closes the help, and says no to giving up" {
  var game = App.new(1, :tea)
  opening = press(edit game, "")
  expect press(edit game, "?\x1b[Z") == opening
  expect press(edit game, "g\x1b[Zy") == opening
}

// A key of each kind, and every letter and digit that the game or the terminal gives a meaning to.
fn all_keys() -> List<Key> {
  arrows: List<Key> = [:up, :down, :left, :right, :home, :end, :page_up, :page_down]
  others: List<Key> = [:enter, :tab, :backspace, :escape, :insert, :delete, :function(1)]
  arrows + others + "hjklungyqw[]?12345 cz0Yé".char_list().map(char => Key.char(char))
}

test "a notice closes at any key, whatever is held down, and only a plain key does more" {
  set_time_limit(120s)
  var start = App.new(1, :tea)
  _ = press(edit start, each("?", "g", "\rq", ""))
  mods = each(tui.Mods.all)
  for key in all_keys() {
    is_move = start.notice is none or (start.notice != :help and key == :char('y'))
    if mods is :plain and is_move { continue }

    var game = copy start, session = ui.Session.new((80, 24))
    session.send_event(:key(key, mods))
    _ = render(edit session, edit game)

    is_terminals = mods is :ctrl and key is :char('c' | 'l' | 'z')
    expect game.notice == if is_terminals { start.notice } else { none }
    expect game.party == start.party and game.selected == start.selected
    expect session.has_quit() == (mods is :ctrl and key == :char('c'))
  }
}

// These reach every layout. test/run.stet plays on a far larger screen.
type Columns = Int where 80 <= it <= 130
type Rows = Int where 24 <= it <= 50
type Choices = List<u8> where it.size <= 50

test "no keys break the screen, at any size" (
  occasion: Occasion,
  smallest: Smallest,
  choices: Choices,
  size: (Columns, Rows),
) {
  set_time_limit(120s)
  keys = "h hhhhh l lllll j k 1 2 3 4 5 \r [ ] w u n g gy ? \rq".split(' ').list()
  var game = App.new(u64(choices.size), occasion, smallest)
  for choice in choices {
    screen = press(edit game, keys[choice % keys.size], (size.0, size.1))
    expect screen.contains("Servings") or screen.contains("HOW TO PLAY")
    expect game.selected < game.party.occasion.guests
    expect sizes(game.party.division).all(slices => slices >= smallest)
  }
}

test "confetti falls after a win, and the knife is put away" {
  var game = App.new(1, :tea)
  arrange_to_win(edit game)
  cutting = press(edit game, "")
  won = press(edit game, "\r")
  expect cutting.contains("┃") and not cutting.contains("·")
  expect won.contains("·") and not won.contains("┃")
}

// Changes one taste. If that adds or removes a love, another changes too, to leave just one.
fn altered(eater: Tastes, menu: [cake.Topping], at: Size) -> Tastes {
  was = eater.feeling(menu[at])
  feeling = Feeling.all[(Int(was) + 1) % Feeling.all.size]
  var twin = eater.with_feeling(menu[at], feeling)
  if was is :loves { twin = twin.with_feeling(menu[(at + 1) % menu.size], :loves) }
  for topping in menu {
    if feeling is :loves and eater.feeling(topping) is :loves {
      twin = twin.with_feeling(topping, :likes)
    }
  }

  twin
}

// Games that are like this one but for one guest's tastes, the answer and the cakes to come.
fn twins(game: App) -> List<App> {
  secrets = peek(game)
  var games = List<App>()
  for guest, eater in secrets.guests {
    for at in 0..game.party.menu().size {
      var twin = copy secrets
      twin.guests[guest] = altered(eater, game.party.menu(), at)
      answer = solver.fair_answers(twin).last() else continue
      games.push(App.of(Party.of(game.party.occasion, 1, twin, answer), 0, random.new(0)))
    }
  }

  games
}

test "other tastes make no difference to any cell or color, until a guest says something else" {
  set_time_limit(120s)
  var game = App.new(u64(each(0..2)), :feast), others = twins(game)

  // Going back and forth draws out few clues, so some secrets outlast twice the par.
  keys = "x w w j 3 ? x g x \r q x h u k l l l u w 1 u" + " l\r h\r".repeat(8) + " [ w [ ]"
  for key in keys.split(' ') {
    seen = frame_after(edit game, key).runs()
    var still_alike = List<App>()
    for edit other in others {
      frame = frame_after(edit other, key)
      if other.party.last_serving() != game.party.last_serving() { continue }
      expect frame.runs() == seen
      still_alike.push(other)
    }

    others = still_alike
  }

  expect game.party.outcome is none and game.party.servings() == 17 and not others.is_empty()
}
