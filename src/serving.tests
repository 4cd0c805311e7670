// What counts as a serving, and the remarks that it brings.
import ./app { App }
import ./family
import ./player { press }
import ./screen_reader { screen_after }
import ./speech

test "until the first serving, the guests only say hello" {
  var game = App.new(11, :tea)
  screen = screen_after(edit game, "")
  expect screen.spoken(0) == "In my day, we shared one raisin."
  expect screen.spoken(1) == "Is it cake time? Is it cake time NOW?"
  expect screen.status() == "Their tastes are secret. Serve the cake to hear what they think."
}

test "serving shows every guest's remark in full" {
  var game = App.new(u64(each(0..10)), each(:lunch, :wedding))
  screen = press(edit game, "\r")
  serving = game.party.last_serving() else panic("it was just served")
  for guest, said in serving.remarks {
    expect screen.contains(speech.complaint_or_thanks(family.seated(guest), said))
    expect screen.contains(speech.reason(said))
  }

  expect screen.count("✗ envious") == serving.remarks.count(said => said.is_envious)
}

test "serving the same plates twice running counts once" {
  var game = App.new(1, :wedding)
  expect press(edit game, "\r\r ").contains("Servings 1")
  expect press(edit game, "l\r").contains("Servings 2")
}

test "old remarks are marked as old until the change is undone" {
  var game = App.new(1, :lunch)
  served = press(edit game, "\r")
  changed = press(edit game, "l2")
  expect changed.contains("before your changes") and changed.count("(o.o)") == 3
  expect press(edit game, "u") == served.replace(
    "3 guests want another plate. Slide a cut or swap some pieces.",
    "Press ] for the cuts that you haven't served.",
  )
}
