// Coming back to cuts and plates that looking back replaced before they were served.
import ./app { App }
import ./player { left, press, right, sizes_after, win }

const offer = "Press ] for the cuts that you haven't served."

test "] goes past the latest serving to the cuts and plates that I hadn't served" {
  var game = App.new(11, :lunch)
  by_hand = press(edit game, "\r{right}\r{right}2")
  expect sizes_after(edit game, "") == [6, 2, 4] and game.party.division.holder(0) == 1
  expect by_hand.contains("Serving 2 of 2, before your changes:") and by_hand.contains("Servings 2")

  expect sizes_after(edit game, "[") == [4, 4, 4] and not press(edit game, "").contains(offer)
  expect sizes_after(edit game, "]") == [5, 3, 4]
  status = press(edit game, "").lines()[22].trim()
  expect sizes_after(edit game, "]") == [6, 2, 4] and status == offer
  for keys in ["", "]", "[u]", "u]", "u\r]"] { expect press(edit game, keys) == by_hand }
}

test "a newer draft replaces an older one, ] spares my changes, and a serving drops the draft" {
  var game = App.new(11, :lunch)
  expect sizes_after(edit game, "\r{right}\r{right}[{left}u]") == [3, 5, 4]
  expect sizes_after(edit game, "u{right}]") == [6, 2, 4]

  served = press(edit game, "\r")
  expect served.contains("Servings 3") and not served.contains("]")
  expect press(edit game, "]") == served
}

test "cuts and plates that were served at any time don't replace the draft" {
  var game = App.new(11, :lunch)
  expect sizes_after(edit game, "\r{right}\r{right}u{left}") == [4, 4, 4]
  expect sizes_after(edit game, "u]") == [6, 2, 4]
}

test "] keeps changes to an earlier serving as the draft" {
  var game = App.new(11, :lunch)
  expect sizes_after(edit game, "\r{right}\r[{left}]") == [5, 3, 4]
  expect sizes_after(edit game, "]") == [3, 5, 4]
}

test "the draft is offered again after I undo it by hand" {
  var game = App.new(11, :lunch)
  offered = press(edit game, "\r{right}u")
  expect offered.contains(offer) and press(edit game, "]{left}") == offered
}

test "an earlier serving doesn't offer the draft, even if it has the latest's cuts and plates" {
  var game = App.new(11, :lunch)
  first = press(edit game, "\r{right}\r{left}\r{left}[[")
  expect first.contains("Serving 1 of 3") and not first.contains(offer)
  expect press(edit game, "]").contains("Serving 2 of 3. The guests said:")
}

test "] lays out the draft on the worksheet too, whose caption doesn't change" {
  var game = App.new(11, :lunch)
  latest = press(edit game, "\rw")
  by_hand = press(edit game, right)
  expect press(edit game, "u") == latest and press(edit game, "]") == by_hand
}

test "the draft ends with its party" {
  var game = App.new(11, :lunch)
  expect press(edit game, "\r{right}u").contains(offer)
  if each(false, true) { win(edit game) }
  ended = press(edit game, "gy")
  expect not ended.contains(offer) and press(edit game, "]") == ended

  served = press(edit game, "n\r")
  expect not served.contains(offer) and press(edit game, "]") == served
}
