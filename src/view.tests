// How the screen is laid out in windows of each size.
import ./division { Smallest }
import ./family
import ./occasion { Occasion }
import ./player { frame_after, left, press, right }
import ./samples { sizes }
import ./screen_reader { screen_after }

test "every guest can be seen, however thin their piece" {
  var game = App.new(1, :wedding)
  squeeze = each("h".repeat(19) + "j", "k" + "l".repeat(19))
  screen = press(edit game, squeeze.repeat(5))
  expect game.party.division.edges[4] - game.party.division.edges[1] == 3
  expect screen.lines()
    .any(line => family.Relative.all.all(relative => line.contains(relative.title)))
}

test "a window that's too small says so, and takes no moves" {
  var game = App.new(1, :tea)
  expect press(edit game, left, each((79, 24), (80, 23))).contains("doesn't fit")
  expect game.party.division.edges == [0, 5, 10]
}

test "a question waits while the window is too small" {
  var game = App.new(11, :lunch)
  expect screen_after(edit game, "\r{right}").status() == "Serve again when you're ready."

  asking = frame_after(edit game, "g")
  expect press(edit game, "y{right}\r", (79, 24)).contains("doesn't fit")
  expect frame_after(edit game, "").runs() == asking.runs() and game.notice == :give_up_question
}

test "there's bunting if there's room for it" {
  (rows, flags): (Int, Int) = each((24, 0), (33, 13))
  var game = App.new(11, :lunch)
  expect press(edit game, "", (80, rows)).count("▀█▀") == flags
}

test "from 34 rows up, a blank row follows each guest" {
  (rows, blank_rows): (Int, Int) = each((33, 0), (34, 1))
  var game = App.new(11, :lunch)
  screen = screen_after(edit game, each("", "\r"), (80, rows))
  tops = [screen.guest_row(0), screen.guest_row(1), screen.guest_row(2), screen.row_of("░░░ cake")]
  for guest in 0..3 {
    lines = screen.lines[tops[guest]..tops[guest + 1]]
    expect lines.map(line => line.is_blank()) == [false, false] + List.filled(blank_rows, true)
  }
}

test "the wedding's notebook has labels from 86 columns up" {
  columns = each(85, 86)
  var game = App.new(1, :wedding)
  screen = screen_after(edit game, "", (columns, 24))
  for guest in 0..5 {
    row = screen.guest_row(guest)
    expect screen.lines[row].contains("taste") == (columns == 86)
    expect screen.lines[row + 1].contains("plate") == (columns == 86)
  }
}

// These reach every layout. test/run.stet plays on a far larger screen.
type Columns = Int where 80 <= it <= 130
type Rows = Int where 24 <= it <= 50
type Choices = List<u8> where it.size <= 50

test "no keys break the screen, at any size" (
  occasion: Occasion,
  smallest: Smallest,
  choices: Choices,
  size: (Columns, Rows),
) {
  set_time_limit(120s)
  keys = "h hhhhh l lllll j k 1 2 3 4 5 \r [ ] w u n g gy ? \rq".split(' ').list()
  var game = App.new(u64(choices.size), occasion, smallest)
  for choice in choices {
    screen = press(edit game, keys[choice % keys.size], (size.0, size.1))
    expect screen.contains("Servings") or screen.contains("HOW TO PLAY")
    expect game.selected < game.party.occasion.guests
    expect sizes(game.party.division).all(slices => slices >= smallest)
  }
}
