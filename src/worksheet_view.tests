import ./app { App }
import ./player { press }

// A guest's verdict and ranges, as they're read from a screen 80 columns wide.
fn read_entry(screen: Str, guest: Size) -> Text {
  lines = screen.lines()
  label = " {guest + 1} {family.seated(guest).title}".pad_end(11) + "by the sums: "
  row = lines.find_where(line => line.starts_with(label)) else panic("the worksheet isn't open")
  verdict = lines[row].trim_prefix(label).cut(' ').0
  ranges = lines[row + 1].cut_text(" ×").0.words().filter(word => word != "plate")
  "{verdict} {ranges.join(" ")}"
}

fn is_open(screen: Str) -> Bool { screen.contains("by the sums") }

test "before any serving, everyone has the same ranges and is unsure" {
  var game = App.new(11, :lunch)
  expect press(edit game, "").contains("w sheet  ? help  q quit")

  screen = press(edit game, "w")
  expect read_entry(screen, 0) == "unsure [-8..43] -8..18 -5..16"
  expect read_entry(screen, 1) == "unsure -8..43 [-8..18] -5..16"
  expect read_entry(screen, 2) == "unsure -8..43 -8..18 [-5..16]"
  expect press(edit game, each("[", "]")) == screen and screen.contains("Servings 0")
}

test "the worksheet narrows at each serving, follows each move, and keeps what was heard since" {
  var game = App.new(11, :lunch)
  expect press(edit game, "w\r").contains("I'd rather have Mia's")
  first = press(edit game, "w")
  expect read_entry(first, 0) == "envious [0..15] 8..18 3..16"
  expect read_entry(first, 1) == "envious 15..40 [8..18] 3..13"
  expect read_entry(first, 2) == "envious 8..43 -8..12 [-5..10]"
  expect not first.contains("✗") and not first.contains("rather have")

  second = press(edit game, "llj\rw")
  expect read_entry(second, 0) == "content [16..26] 7 9..13"
  expect read_entry(second, 1) == "envious 16..51 [7] 3..13"

  slid = press(edit game, "l")
  expect read_entry(slid, 0) == "content [16..26] 8 8..12" and slid.contains("Servings 2")
  swapped = press(edit game, "1")
  expect read_entry(swapped, 0) == "envious 16..26 [8] 8..12"
  expect swapped.contains("\n    Mia     Grandpa     Nana ")

  earlier = press(edit game, "[")
  expect read_entry(earlier, 0) == "envious [9..15] 14..18 9..13"
  expect earlier.contains("Worksheet for serving 1 of 2")
  expect press(edit game, "w").contains("Serving 1 of 2")
}

test "only w opens the worksheet, and only w and Enter shut it" {
  var game = App.new(11, :lunch)
  was_open = is_open(press(edit game, each("\rl\rl\r[", "\rl\rl\r[w")))
  keys = each("[", "]", "u", "l", "j", "2", "n", "?w", "gw")
  expect is_open(press(edit game, keys)) == was_open
  expect is_open(press(edit game, "w")) != was_open

  // This Enter is free, and still shows the remarks.
  served = press(edit game, "u\r")
  expect not is_open(served) and served.contains("Serving 3 of 3")
}

test "a worksheet that's all content wins only when it's served, and is put away with the party" {
  var game = App.new(21, :tea), plain = copy game
  screen = press(edit game, "\rhhw")
  expect read_entry(screen, 0) == "content [0..30] -11..19"
  expect read_entry(screen, 1) == "content -8..27 [13..28]"
  expect game.party.outcome is none

  last_keys = each("\r", "gy")
  ending = press(edit game, last_keys)
  expect ending.contains("No envy, in 2 servings!") == (last_keys == "\r")
  expect ending == press(edit plain, "\rhh{last_keys}")
  for key in ["w", "[", "]"] { expect press(edit game, key) == ending }

  opening = press(edit game, "n")
  expect opening.contains("Nobody has had a taste yet.") and press(edit game, "[") == opening
}

test "the wedding's worksheet fits beside the notebook" {
  var game = App.new(5, :wedding)
  screen = press(edit game, "\rw")
  expect read_entry(screen, 0) == "envious [-12..4] -8..18 1..34 -29..15 -17..21"
  expect read_entry(screen, 3) == "content -6..22 -8..10 -17..31 [2..38] -17..-4"
}
