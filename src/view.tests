// How the screen is laid out in windows of each size.
import ./division { Smallest }
import ./family
import ./occasion { Occasion }
import ./player { left, press }
import ./samples { sizes }

test "every guest can be seen, however thin their piece" {
  var game = App.new(1, :wedding)
  squeeze = each("h".repeat(19) + "j", "k" + "l".repeat(19))
  screen = press(edit game, squeeze.repeat(5))
  expect game.party.division.edges[4] - game.party.division.edges[1] == 3
  expect screen.lines()
    .any(line => family.Relative.all.all(relative => line.contains(relative.title)))
}

test "a window that's too small says so, and takes no moves" {
  var game = App.new(1, :tea)
  expect press(edit game, left, each((79, 24), (80, 23))).contains("doesn't fit")
  expect game.party.division.edges == [0, 5, 10]
}

// These reach every layout. test/run.stet plays on a far larger screen.
type Columns = Int where 80 <= it <= 130
type Rows = Int where 24 <= it <= 50
type Choices = List<u8> where it.size <= 50

test "no keys break the screen, at any size" (
  occasion: Occasion,
  smallest: Smallest,
  choices: Choices,
  size: (Columns, Rows),
) {
  set_time_limit(120s)
  keys = "h hhhhh l lllll j k 1 2 3 4 5 \r [ ] w u n g gy ? \rq".split(' ').list()
  var game = App.new(u64(choices.size), occasion, smallest)
  for choice in choices {
    screen = press(edit game, keys[choice % keys.size], (size.0, size.1))
    expect screen.contains("Servings") or screen.contains("HOW TO PLAY")
    expect game.selected < game.party.occasion.guests
    expect sizes(game.party.division).all(slices => slices >= smallest)
  }
}
