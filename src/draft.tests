// Coming back to cuts and plates that looking back replaced before they were served.
import ./app { App }
import ./player { left, press, right, sizes_after }

const offer = "Press ] for the cuts that you haven't served."

test "] goes past the latest serving to the cuts and plates that I hadn't served" {
  var game = App.new(11, :lunch)
  by_hand = press(edit game, "\r{right}\r{right}2")
  expect sizes_after(edit game, "") == [6, 2, 4] and game.party.division.holder(0) == 1
  expect by_hand.contains("Serving 2 of 2, before your changes:") and by_hand.contains("Servings 2")

  expect sizes_after(edit game, "[") == [4, 4, 4] and not press(edit game, "").contains(offer)
  expect sizes_after(edit game, "]") == [5, 3, 4]
  status = press(edit game, "").lines()[22].trim()
  expect sizes_after(edit game, "]") == [6, 2, 4] and status == offer
  for keys in ["", "]", "[u]", "u]", "u\r]"] { expect press(edit game, keys) == by_hand }
}

test "a newer draft replaces an older one, ] spares my changes, and a serving drops the draft" {
  var game = App.new(11, :lunch)
  expect sizes_after(edit game, "\r{right}\r{right}[{left}u]") == [3, 5, 4]
  expect sizes_after(edit game, "u{right}]") == [6, 2, 4]

  served = press(edit game, "\r")
  expect served.contains("Servings 3") and not served.contains("]")
  expect press(edit game, "]") == served
}
