import ./samples { model_envious }

test "every cake suits its occasion, and has a fair answer that needs the knife" {
  occasion = each(Occasion.all)
  var rng = random.new(each(0..5))
  (puzzle, answer) = bake(occasion, edit rng)

  expect puzzle.cake.size == occasion.slices and puzzle.guests.size == occasion.guests
  expect Topping.all.count(topping => cake.amount(puzzle.cake, topping) > 0) == occasion.toppings
  expect puzzle.guests.all(guest => guest.feelings.count(feeling => feeling is :loves) == 1)
  expect puzzle.fits(answer) and not model_envious(puzzle, answer).has(true)
  expect model_envious(puzzle, Division.even(occasion.slices, occasion.guests)).has(true)
}

test "later parties never have fewer guests, slices or toppings" {
  at = each(1..Occasion.all.size)
  (earlier, later) = (Occasion.all[at - 1], Occasion.all[at])
  expect later.guests >= earlier.guests and later.slices >= earlier.slices
  expect later.toppings >= earlier.toppings
  expect later.guests + later.toppings > earlier.guests + earlier.toppings
}
