// Bringing back earlier servings with [, ] and u, and the draft of the cuts and plates that they
// replace.
import ./app { App }
import ./player { down, left, press, right, sizes_after, win }
import ./screen_reader { screen_after }

const offer = "Press ] for the cuts that you haven't served."

test "an earlier serving comes back with its cuts and remarks, and the notebook keeps the rest" {
  var game = App.new(11, :lunch)
  _ = press(edit game, "\r{right}{right}{down}\r")
  expect game.party.division.edges == [0, 6, 8, 12]

  first = screen_after(edit game, "[")
  expect game.party.division.edges == [0, 4, 8, 12] and game.selected == 1
  expect first.contains("Serving 1 of 2. The guests said:") and first.contains("Servings 2")
  expect first.contains("I'd rather have Mia's") and first.contains("It has less lemon")
  expect first.contains("At serving 1, 3 guests wanted another plate.")
  expect game.party.known_feeling(0, :nut) == :loves and first.noted_tastes(0).has("+5")
  expect screen_after(edit game, "[") == first

  expect press(edit game, "]\r").contains("Servings 2")
  expect game.party.division.edges == [0, 6, 8, 12]

  third = press(edit game, "[\r")
  expect third.contains("Servings 3") and game.party.division.edges == [0, 4, 8, 12]
  expect press(edit game, "[").contains("Serving 2 of 3")
  expect press(edit game, "u") == third and third.contains("Serving 3 of 3. The guests say:")
}

test "changes to an earlier serving say where the remarks came from" {
  var game = App.new(11, :lunch)
  changed = press(edit game, "\rl\r[2")
  expect changed.contains("Serving 1 of 2, before your changes") and changed.count("(o.o)") == 3
  expect changed.contains("I'd rather have Mia's")
}

test "looking past either end keeps my changes" {
  (keys, key): (Str, Str) = each(("l", "["), ("l", "]"), ("\rl\r[2", "["), ("\rl\r2", "]"))
  var game = App.new(11, :lunch)
  before = press(edit game, keys)
  expect press(edit game, key) == before
}

test "Enter brings the latest serving into view for free, if it has the same cuts and plates" {
  var game = App.new(11, :lunch)
  latest = press(edit game, "\rl\rh\r")
  expect not press(edit game, each("[[", "[h")).contains("Serving 3 of 3")
  expect press(edit game, "\r") == latest
}

test "there's no looking back once a party is over, or from the next one" {
  var game = App.new(11, :lunch), plain = copy game
  ending = press(edit game, "\rl\rl\r[gy")
  expect ending == press(edit plain, "\rl\rl\rgy") and press(edit game, each("[", "]")) == ending

  opening = press(edit game, "n")
  expect opening.contains("Nobody has had a taste yet.") and press(edit game, "[") == opening
}

test "] goes past the latest serving to the cuts and plates that I hadn't served" {
  var game = App.new(11, :lunch)
  by_hand = press(edit game, "\r{right}\r{right}2")
  expect sizes_after(edit game, "") == [6, 2, 4] and game.party.division.holder(0) == 1
  expect by_hand.contains("Serving 2 of 2, before your changes:") and by_hand.contains("Servings 2")

  expect sizes_after(edit game, "[") == [4, 4, 4] and not press(edit game, "").contains(offer)
  expect sizes_after(edit game, "]") == [5, 3, 4]
  status = screen_after(edit game, "").status()
  expect sizes_after(edit game, "]") == [6, 2, 4] and status == offer
  for keys in ["", "]", "[u]", "u]", "u\r]"] { expect press(edit game, keys) == by_hand }
}

test "a newer draft replaces an older one, ] spares my changes, and a serving drops the draft" {
  var game = App.new(11, :lunch)
  expect sizes_after(edit game, "\r{right}\r{right}[{left}u]") == [3, 5, 4]
  expect sizes_after(edit game, "u{right}]") == [6, 2, 4]

  served = press(edit game, "\r")
  expect served.contains("Servings 3") and not served.contains("]")
  expect press(edit game, "]") == served
}

test "cuts and plates that were served at any time don't replace the draft" {
  var game = App.new(11, :lunch)
  expect sizes_after(edit game, "\r{right}\r{right}u{left}") == [4, 4, 4]
  expect sizes_after(edit game, "u]") == [6, 2, 4]
}

test "] keeps changes to an earlier serving as the draft" {
  var game = App.new(11, :lunch)
  expect sizes_after(edit game, "\r{right}\r[{left}]") == [5, 3, 4]
  expect sizes_after(edit game, "]") == [3, 5, 4]
}

test "the draft is offered again after I undo it by hand" {
  var game = App.new(11, :lunch)
  offered = press(edit game, "\r{right}u")
  expect offered.contains(offer) and press(edit game, "]{left}") == offered
}

test "an earlier serving doesn't offer the draft, even if it has the latest's cuts and plates" {
  var game = App.new(11, :lunch)
  first = press(edit game, "\r{right}\r{left}\r{left}[[")
  expect first.contains("Serving 1 of 3") and not first.contains(offer)
  expect press(edit game, "]").contains("Serving 2 of 3. The guests said:")
}

test "] lays out the draft on the worksheet too, whose caption doesn't change" {
  var game = App.new(11, :lunch)
  latest = press(edit game, "\rw")
  by_hand = press(edit game, right)
  expect press(edit game, "u") == latest and press(edit game, "]") == by_hand
}

test "the draft ends with its party" {
  var game = App.new(11, :lunch)
  expect press(edit game, "\r{right}u").contains(offer)
  if each(false, true) { win(edit game) }
  ended = press(edit game, "gy")
  expect not ended.contains(offer) and press(edit game, "]") == ended

  served = press(edit game, "n\r")
  expect not served.contains(offer) and press(edit game, "]") == served
}
