import codec
import sha256
import ./samples { model_envious, sizes }

test "every cake suits its occasion, and has a fair answer that needs the knife" {
  (occasion, smallest) = (each(Occasion.all), each(1..=3))
  var rng = random.new(each(0..5))
  (puzzle, answer) = bake(occasion, smallest, edit rng)

  expect puzzle.cake.size == occasion.slices and puzzle.guests.size == occasion.guests
  expect Topping.all.count(topping => cake.amount(puzzle.cake, topping) > 0) == occasion.toppings
  expect puzzle.guests.all(guest => guest.feelings.count(feeling => feeling is :loves) == 1)
  expect puzzle.fits(answer) and not model_envious(puzzle, answer).has(true)
  expect sizes(answer).all(size => size >= smallest)
  expect model_envious(puzzle, Division.even(occasion.slices, occasion.guests)).has(true)
}

test "a seed's first cake is passed over just when all its fair answers have a sliver" {
  set_time_limit(120s)
  (occasion, smallest) = (each(Occasion.lunch, :wedding), each(2..=3))
  var passed_over = 0
  for seed in 0..12 {
    var plain = random.new(seed), strict = random.new(seed)
    (usual, _) = bake(occasion, 1, edit plain)
    can_win = solver.fair_answers(usual).any(answer => sizes(answer).all(size => size >= smallest))
    expect (bake(occasion, smallest, edit strict).0 == usual) == can_win
    if not can_win { passed_over += 1 }
  }

  expect smallest == 2 or passed_over > 0
}

test "later parties never have fewer guests, slices or toppings" {
  at = each(1..Occasion.all.size)
  (earlier, later) = (Occasion.all[at - 1], Occasion.all[at])
  expect later.guests >= earlier.guests and later.slices >= earlier.slices
  expect later.toppings >= earlier.toppings
  expect later.guests + later.toppings > earlier.guests + earlier.toppings
}

test "guests feel about the cake's own toppings as the occasion says, and rivals share a love" {
  occasion = each(Occasion.all)
  var rng = random.new(each(5..8))
  (puzzle, _) = bake(occasion, 1, edit rng)

  on_cake = Topping.all.filter(topping => cake.amount(puzzle.cake, topping) > 0)
  for guest in puzzle.guests {
    expect puzzle.guests.count(other => other == guest) == 1
    counts = [Feeling.loves, :likes, :hates].map(feeling => {
      on_cake.count(topping => guest.feeling(topping) == feeling)
    })

    expect counts == [1, occasion.likes, occasion.hates]
  }

  expect on_cake.any(topping => {
    puzzle.guests.count(guest => guest.feeling(topping) is :loves) >= occasion.rivals
  })
}

// Stands for the first few cakes of several seeds, with their tastes and answers.
fn fingerprint(occasion: Occasion) -> Text {
  var baked = ""
  for seed in 0..3 {
    var rng = random.new(seed)
    for _ in 0..3 {
      (puzzle, answer) = bake(occasion, 1, edit rng)
      baked.add("{puzzle} {answer.edges} {answer.plates}\n")
    }
  }

  codec.hex(sha256.sha256(baked)[..4])
}

test "a seed always bakes the same cakes, tastes and answers" {
  set_time_limit(120s)
  expect Occasion.all.map(occasion => fingerprint(occasion))
    == ["8d67710a", "1d54d5c5", "3c4b53d8", "e0b04f70", "751b73cc", "0b046c4e", "4879e7b4"]
}
