import ./app { App }
import ./screen_reader { Screen, screen_after }

fn is_open(screen: Screen) -> Bool { screen.contains("by the sums") }

test "before any serving, everyone has the same ranges and is unsure" {
  var game = App.new(11, :lunch)
  expect screen_after(edit game, "").contains("w sheet  ? help  q quit")

  screen = screen_after(edit game, "w")
  expect screen.worksheet_entry(0) == "unsure [-8..43] -8..18 -5..16"
  expect screen.worksheet_entry(1) == "unsure -8..43 [-8..18] -5..16"
  expect screen.worksheet_entry(2) == "unsure -8..43 -8..18 [-5..16]"
  expect screen_after(edit game, each("[", "]")) == screen and screen.contains("Servings 0")
}

test "the worksheet narrows at each serving, follows each move, and keeps what was heard since" {
  var game = App.new(11, :lunch)
  expect screen_after(edit game, "w\r").contains("I'd rather have Mia's")
  first = screen_after(edit game, "w")
  expect first.worksheet_entry(0) == "envious [0..15] 8..18 3..16"
  expect first.worksheet_entry(1) == "envious 15..40 [8..18] 3..13"
  expect first.worksheet_entry(2) == "envious 8..43 -8..12 [-5..10]"
  expect not first.contains("✗") and not first.contains("rather have")

  second = screen_after(edit game, "llj\rw")
  expect second.worksheet_entry(0) == "content [16..26] 7 9..13"
  expect second.worksheet_entry(1) == "envious 16..51 [7] 3..13"

  slid = screen_after(edit game, "l")
  expect slid.worksheet_entry(0) == "content [16..26] 8 8..12" and slid.contains("Servings 2")
  swapped = screen_after(edit game, "1")
  expect swapped.worksheet_entry(0) == "envious 16..26 [8] 8..12"
  expect swapped.lines.any(line => line.starts_with("    Mia     Grandpa     Nana "))

  earlier = screen_after(edit game, "[")
  expect earlier.worksheet_entry(0) == "envious [9..15] 14..18 9..13"
  expect earlier.contains("Worksheet for serving 1 of 2")
  expect screen_after(edit game, "w").contains("Serving 1 of 2")
}

test "only w opens the worksheet, and only w and Enter shut it" {
  var game = App.new(11, :lunch)
  was_open = is_open(screen_after(edit game, each("\rl\rl\r[", "\rl\rl\r[w")))
  keys = each("[", "]", "u", "l", "j", "2", "n", "?w", "gw")
  expect is_open(screen_after(edit game, keys)) == was_open
  expect is_open(screen_after(edit game, "w")) != was_open

  // This Enter is free, and still shows the remarks.
  served = screen_after(edit game, "u\r")
  expect not is_open(served) and served.contains("Serving 3 of 3")
}

test "a worksheet that's all content wins only when it's served, and is put away with the party" {
  var game = App.new(21, :tea), plain = copy game
  screen = screen_after(edit game, "\rhhw")
  expect screen.worksheet_entry(0) == "content [0..30] -11..19"
  expect screen.worksheet_entry(1) == "content -8..27 [13..28]"
  expect game.party.outcome is none

  last_keys = each("\r", "gy")
  ending = screen_after(edit game, last_keys)
  expect ending.contains("No envy, in 2 servings!") == (last_keys == "\r")
  expect ending == screen_after(edit plain, "\rhh{last_keys}")
  for key in ["w", "[", "]"] { expect screen_after(edit game, key) == ending }

  opening = screen_after(edit game, "n")
  expect opening.contains("Nobody has had a taste yet.") and screen_after(edit game, "[") == opening
}

test "the wedding's worksheet fits beside the notebook" {
  var game = App.new(5, :wedding)
  screen = screen_after(edit game, "\rw")
  expect screen.worksheet_entry(0) == "envious [-12..4] -8..18 1..34 -29..15 -17..21"
  expect screen.worksheet_entry(3) == "content -6..22 -8..10 -17..31 [2..38] -17..-4"
}
