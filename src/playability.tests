// Plays whole parties from nothing but what a player can see, to check that the clues are enough.
import random { Rng }
import ./division { Division, Smallest }
import ./occasion { Occasion }
import ./party { Party }
import ./puzzle { Puzzle }
import ./solver
import ./tastes { Feeling, Tastes }

// Fills the gaps in the notebook at random, and picks a division that would then be fair.
fn guess(current: Party, edit rng: Rng) -> Division? {
  guests = current.notebook.map(notes => {
    var guest = Tastes {}
    for at, known in notes.feelings {
      guest.feelings[at] = known else Feeling.all[rng.below(Feeling.all.size)]
    }

    guest
  })

  answers = solver.fair_answers(Puzzle { cake: current.cake(), guests })
  rng.choice(answers.filter(answer => answer.has_no_slivers(current.smallest)))
}

fn arrange(edit current: Party, target: Division) {
  for guest, piece in target.plates { current.hand(piece, guest) }
  while current.division != target {
    for cut in 1..target.guests() {
      if current.division.edges[cut] < target.edges[cut] { current.slide(cut, :right) }
      if current.division.edges[cut] > target.edges[cut] { current.slide(cut, :left) }
    }
  }
}

fn servings_to_win(occasion: Occasion, smallest: Smallest, seed: Int) -> Int {
  var rng = random.new(seed), current = Party.new(occasion, smallest, edit rng)
  while current.outcome is none {
    arrange(edit current, guess(current, edit rng) else continue)
    current.serve()
  }

  current.servings()
}

test "a player who follows the notebook wins every party, and makes par on average" {
  set_time_limit(120s)
  (occasion, smallest) = (each(Occasion.all), each(1..=3))
  servings = List.filled_by(8, seed => servings_to_win(occasion, smallest, seed))
  expect servings.sum() <= occasion.par * servings.size
}
