// When q asks first, and what answers it.
import ./app { App }
import ./player { left, press, quits_at, right, win }
import ./samples { sizes }
import ./screen_reader { screen_after }

const question = "Quit? Nothing is saved."

test "q quits at once when there's nothing to lose" {
  var game = App.new(11, :lunch)
  expect not quits_at(edit game, each(left, "\rgy"))
  expect quits_at(edit game, "q")
}

test "q asks first once the party has had a serving, and only y quits" {
  var game = App.new(11, :lunch)
  served = press(edit game, "\r")
  expect not quits_at(edit game, "q")
  asking = screen_after(edit game, "")
  expect asking.lines[..22].join("\n") == served.lines()[..22].join("\n")
  expect asking.status() == question and asking.key_hints() == ["y quit", "any other key stay"]

  expect not quits_at(edit game, "q") and press(edit game, "") == served
  expect not quits_at(edit game, "q{left}") and press(edit game, "") == served
  expect sizes(game.party.division) == [4, 4, 4] and served.contains("Servings 1 ")
  expect quits_at(edit game, "qy")
}

test "q asks first while I have stars, unless the window is too small" {
  var game = App.new(11, :tea)
  won = press(edit game, "{right}{right}\r")
  expect won.contains("★★★ No envy")
  expect not quits_at(edit game, "q") and press(edit game, "").contains(question)
  expect press(edit game, "n") == won

  expect not quits_at(edit game, "nq")
  asking = press(edit game, "")
  expect asking.contains("Sunday Lunch") and asking.contains("Servings 0 ")
  expect asking.contains(question) and quits_at(edit game, "q", (40, 10))
}

test "q quits before a serving, after giving up and in a small window, but only closes a notice" {
  (keys, columns, quits): (Str, Int, Bool) = each(
    ("", 80, true),
    ("\r", 80, false),
    ("\r", 79, true),
    ("gy", 80, true),
    ("", 79, true),
    ("?", 79, true),
    ("?", 80, false),
    ("g", 80, false),
  )
  var game = App.new(1, :tea)
  _ = press(edit game, keys)
  expect quits_at(edit game, "q", (columns, 24)) == quits
}

table Step | keys: Str {
  win      | ""
  serve    | "\r"
  slide    | "l"
  look     | "["
  sheet    | "w"
  give_up  | "gy"
  go_on    | "n"
}

type Steps = List<Step> where it.size <= 12

test "q alone ends a game just when there are no stars or servings to lose" (
  seed: u8,
  steps: Steps,
) {
  set_time_limit(120s)
  var game = App.new(seed, :tea)
  for step in steps {
    if step is :win { win(edit game) }
    screen = press(edit game, step.keys)
    has_stars = not screen.contains("★ 0")
    has_servings = screen.contains("Enter serve") and not screen.contains("Servings 0 ")

    // The key may bounce, or be meant to close something.
    for slip in ["q", "qqq", "?qq", "gqq"] {
      var slipped = copy game
      expect quits_at(edit slipped, slip) == not (has_stars or has_servings)
      expect slipped.party == game.party and slipped.total_stars() == game.total_stars()
    }
  }
}
