// Playing with --smallest: where a slide stops, how long the rule lasts, and how it's shown.
import ./app { App }
import ./occasion { Occasion }
import ./player { arrange_to_win, down, frame_after, left, press, right, sizes_after, up }
import ./samples { sizes }

fn top_line(edit game: App, keys: Str) -> Text {
  press(edit game, keys).lines()[0].words().list().join(" ")
}

test "no slide leaves a piece with fewer than 2 slices, if that's the smallest" {
  var game = App.new(11, :lunch, smallest: 2)
  expect sizes_after(edit game, "") == [4, 4, 4] and top_line(edit game, "").contains("Min 2")
  expect sizes_after(edit game, left.repeat(3)) == [2, 6, 4]
  expect sizes_after(edit game, right.repeat(5)) == [6, 2, 4]
  expect sizes_after(edit game, "{down}{left}") == [6, 2, 4]
  expect sizes_after(edit game, right.repeat(3)) == [6, 4, 2]
}

test "the wedding's cuts can still move when the smallest piece is 3" {
  var game = App.new(1, :wedding, smallest: 3)
  expect sizes_after(edit game, "") == [3, 4, 4, 4, 4]
  expect sizes_after(edit game, left) == [3, 4, 4, 4, 4]
  expect sizes_after(edit game, "{right}{right}") == [4, 3, 4, 4, 4]
  expect sizes_after(edit game, "{up}{right}{right}") == [4, 3, 4, 5, 3]
}

test "a slide that's stopped isn't a change" {
  var game = App.new(1, :wedding, smallest: 3)
  served = press(edit game, "\r")
  expect press(edit game, left) == served and served.contains("Serving 1 of 1. The guests say:")
  expect press(edit game, "\r").contains("Servings 1 ")
}

test "the smallest piece lasts through a new cake" {
  var game = App.new(21, :tea, smallest: 3)
  expect sizes_after(edit game, "gyn") == [5, 5] and top_line(edit game, "").contains("Min 3")
  expect sizes_after(edit game, left.repeat(4)) == [3, 7]
}

test "every party can be won without slivers, and giving up doesn't show one" {
  set_time_limit(120s)
  smallest = each(2, 3)
  var game = App.new(u64(each(0..4)), :tea, smallest)
  for occasion in Occasion.all {
    expect sizes_after(edit game, "gy").all(size => size >= smallest)
    expect game.party.revealed() is some(secrets) and secrets.is_fair(game.party.division)
    expect sizes_after(edit game, "n" + left.repeat(9))[0] == smallest

    arrange_to_win(edit game)
    expect game.party.occasion == occasion and press(edit game, "\r").contains("No envy")
    _ = press(edit game, "n")
  }
}

test "the top line shows a smallest piece of 2 or 3, and cuts nothing off" {
  (occasion, smallest) = (each(Occasion.all), each(1..=3))
  var game = App.new(1, occasion, smallest)
  title = "Cake Without Envy Party {Int(occasion) + 1}: {occasion.title}"
  rule = ["", " Min 2", " Min 3"][smallest - 1]
  for (keys, servings) in [("", 0), ("2\r1\r2\r1\r2\r1\r2\r1\r2\r1\r", 10), ("gy", 10), ("n", 0)] {
    expect top_line(edit game, keys) == "{title}{rule} Servings {servings} Par {occasion.par} ★ 0"
  }
}

test "with a smallest piece of 1, a single slice can still win" {
  var game = App.new(11, :lunch), explicit = App.new(11, :lunch, smallest: 1)
  for key in ["", "3", left, left, left, down, left, left, "\r"] {
    expect frame_after(edit game, key).runs() == frame_after(edit explicit, key).runs()
  }

  expect sizes(game.party.division) == [1, 5, 6] and not top_line(edit game, "").contains("Min")
  expect press(edit game, "").contains("No envy, in 1 serving!")
}
