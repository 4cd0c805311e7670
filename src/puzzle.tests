import ./samples { cake_of, divided, family, tastes_of }

test "a tie isn't envy" {
  twins = Puzzle {
    cake: cake_of("c . . c"),
    guests: [tastes_of(loves: "c"), tastes_of(loves: "c")],
  }

  expect twins.is_fair(divided([0, 2, 4], [0, 1]))
  expect twins.is_fair(divided([0, 2, 4], [1, 0]))
  expect twins.envied(divided([0, 1, 4], [0, 1]), 0) == 1
}

test "a guest wants the best plate, and not just a better one" {
  expect family().envied(divided([0, 2, 5, 6], [2, 1, 0]), 0) == 2
}

test "guests judge by their own tastes" {
  expect family().is_fair(divided([0, 2, 4, 6], [0, 1, 2]))

  // Grandpa gets the nuts, and the frosting with them.
  swapped = divided([0, 2, 4, 6], [0, 2, 1])
  expect family().envied(swapped, 0) is none
  expect family().envied(swapped, 1) == 2
  expect family().envied(swapped, 2) == 1
  expect not family().is_fair(swapped)
}

test "of two plates that tie for best, a guest wants the first" {
  no_lemon = Puzzle { ..family(), cake: cake_of("cc c fn fn . .") }
  expect no_lemon.envied(divided([0, 2, 4, 6], [0, 2, 1]), 2) == 0
}

test "it isn't fair to leave some of the cake" {
  longer = Puzzle { ..family(), cake: family().cake + cake_of(".") }
  expect not longer.is_fair(divided([0, 2, 4, 6], [0, 1, 2]))
}
