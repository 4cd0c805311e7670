// Which tastes a guest could have, going by the cake and by what they've said. Nothing here is
// given their real ones.
import ./cake { Slice, Topping, amount }
import ./division { Division }
import ./puzzle { plate }
import ./remark { Remark }
import ./tastes { Feeling, Tastes }

// All that's known of a guest before they speak: they love exactly one topping, and only have
// feelings about those on this cake.
pub spec fn is_candidate(guess: Tastes, cake: [Slice]) -> Bool {
  guess.feelings.count_of(:loves) == 1 and every topping: Topping {
    amount(cake, topping) > 0 or guess.feeling(topping) is :ignores
  }
}

pub fn candidates(cake: [Slice]) -> List<Tastes> {
  claim every guess: Tastes { result.has(guess) == is_candidate(guess, cake) }

  var guesses: List<Tastes> = [Tastes {}]
  for at, topping in Topping.all {
    invariant every guess: Tastes { guesses.has(guess) == cares_only_for_first(guess, cake, at) }

    if amount(cake, topping) > 0 { guesses = with_each_feeling(guesses, topping) }
  }

  guesses.filter(guess => loves_one(guess))
}

// Whether the guess ignores all but the first `kinds` toppings, and any that aren't on the cake.
spec fn cares_only_for_first(guess: Tastes, cake: [Slice], kinds: Int) -> Bool {
  every topping: Topping {
    (Int(topping) < kinds and amount(cake, topping) > 0) or guess.feeling(topping) is :ignores
  }
}

fn loves_one(guess: Tastes) -> Bool {
  claim result == (guess.feelings.count_of(:loves) == 1)

  guess.feelings.count(feeling => feeling == :loves) == 1
}

fn with_each_feeling(guesses: [Tastes], topping: Topping) -> List<Tastes> {
  proved require every guess in guesses { guess.feeling(topping) is :ignores }
  claim every guess: Tastes {
    result.has(guess) == guesses.has(guess.with_feeling(topping, :ignores))
  }

  guesses.flat_map(guess => variations(guess, topping))
}

fn variations(base: Tastes, topping: Topping) -> List<Tastes> {
  claim every guess: Tastes {
    result.has(guess) == (guess.with_feeling(topping, base.feeling(topping)) == base)
  }

  Feeling.all.map(feeling => base.with_feeling(topping, feeling))
}

// Whether no plate is worth more than the owner's, by these tastes.
pub fn is_best(guess: Tastes, cake: [Slice], division: Division, owner: Size) -> Bool {
  require division.slices() == cake.size, owner < division.guests()
  claim never panics
  claim result == every other in 0..division.guests() {
    guess.stated_worth(plate(cake, division, other))
      <= guess.stated_worth(plate(cake, division, owner))
  }

  worth = guess.worth(plate(cake, division, owner))
  every other in 0..division.guests() { guess.worth(plate(cake, division, other)) <= worth }
}

// Whether a guest with these tastes would have been content or envious as they said, and could have
// asked for the plate that they did. The clue plays no part.
pub fn explains(
  guess: Tastes,
  cake: [Slice],
  division: Division,
  guest: Size,
  said: Remark,
) -> Bool {
  require division.slices() == cake.size, guest < division.guests(), said.other < division.guests()

  is_content = is_best(guess, cake, division, guest)
  if not said.is_envious { return is_content }
  not is_content and is_best(guess, cake, division, said.other)
}
