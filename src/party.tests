import ./samples { divided, family, model_envious }

type Move = slide(u8, Direction) | hand(u8, u8) | undo | serve

// It starts with Grandpa holding the nuts.
fn family_party() -> Party {
  Party {
    ..Party.of(:lunch, 1, family(), divided([0, 2, 4, 6], [0, 1, 2])),
    division: divided([0, 2, 4, 6], [0, 2, 1]),
  }
}

test "an unfair serving gives away only its clues" {
  var party = family_party()
  party.serve()
  expect party.outcome is none and party.revealed() is none and party.servings() == 1
  expect party.notebook[2].feeling(:nut) == :hates
  expect party.notebook.all(notes => notes.feelings.count(known => known is not none) == 1)
}

test "a serving narrows the possible tastes by more than the notebook does" {
  var party = family_party()
  expect party.possible.all(guesses => guesses.size == 4 * 3 * 3 * 3)
  party.serve()

  // He only said that he hates nuts, but he passed over the cherries for the lemon.
  expect party.possible[2].all(guess => guess.feeling(:nut) is :hates)
  expect party.possible[2].all(guess => guess.feeling(:cherry) is :ignores | :hates)
  expect every guest, eater in family().guests { party.possible[guest].has(eater) }
}

test "a fair answer wins even if it isn't the baker's" {
  var party = family_party()
  party.hand(2, 2)
  party.slide(1, :left)
  party.serve()
  expect party.division != party.answer and party.outcome == :won and party.revealed() == family()
}

test "undo goes back to the last serving" {
  var party = family_party()
  party.serve()
  party.slide(2, :right)
  party.hand(0, 1)
  expect not party.matches_latest_serving()
  party.undo()
  expect party.division == family_party().division
}

test "every serving is kept, in order" {
  var party = family_party()
  party.serve()
  first = party.history[0]
  party.slide(2, :right)
  party.serve()
  expect party.servings() == 2 and party.history[0] == first
  expect party.history.map(serving => serving.division.edges) == [[0, 2, 4, 6], [0, 2, 5, 6]]
}

test "giving up shows a fair answer, and isn't a win" {
  var party = family_party()
  party.give_up()
  expect party.outcome == :gave_up and not model_envious(family(), party.division).has(true)
}

test "guests are envious just when the model says" (
  occasion: Occasion,
  smallest: Smallest,
  seed: u8,
  moves: List<Move>,
) {
  var rng = random.new(seed), party = Party.new(occasion, smallest, edit rng)
  baked = party.puzzle
  expect party.notebook.all(notes => notes == Notes {})
  for move in moves + [:serve] {
    match move {
      :slide(cut, direction) => party.slide(1 + cut % (occasion.guests - 1), direction)
      :hand(piece, guest) => party.hand(piece % occasion.guests, guest % occasion.guests)
      :undo => party.undo()
      :serve => {
        party.serve()
        serving = party.last_serving() else panic("it was just served")
        envious = model_envious(baked, party.division)
        expect serving.remarks.map(said => said.is_envious) == envious
        expect (party.outcome == :won) == not envious.has(true)
        if party.outcome is not none { return }
      }
    }
  }
}
