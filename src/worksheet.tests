import random
import ./app { Action, App }
import ./division { Direction }
import ./occasion { Occasion }
import ./player { peek }
import ./samples { cake_of, divided, model_envious, model_worth, tastes_of }
import ./worksheet_model { model_entry }

test "the verdict goes by each of the tastes, even where the ranges overlap" {
  (slices, cuts) = (cake_of("ccn cn"), divided([0, 1, 2], [0, 1]))
  possible = [tastes_of(loves: "c"), tastes_of(loves: "n", likes: "c"), tastes_of(loves: "n")]
  ranges: List<Range> = [Range { least: 6, most: 11 }, Range { least: 6, most: 8 }]
  expect work_out(possible, slices, cuts, 0) == Entry { ranges, verdict: :content }

  // The pieces tie for the last of those.
  expect work_out(possible, slices, cuts, 1).verdict == :unsure
  expect work_out(possible[..2], slices, cuts, 1).verdict == :envious
}

fn some_move(edit rng: random.Rng) -> Action {
  direction = Direction.all[rng.below(2)]
  match rng.below(8) {
    0 => :look(direction)
    1 => :select(direction)
    2..=3 => :hand(rng.below(5))
    else => :slide(direction)
  }
}

test "the worksheet matches the model, and the real tastes, all through a party" {
  set_time_limit(120s)
  (occasion, seed) = (each(Occasion.all), each(0..3))
  var rng = random.new(seed), game = App.new(u64(seed), occasion)
  secrets = peek(game)
  while game.party.outcome is none and game.party.servings() < 8 {
    for _ in 0..6 { game.act(some_move(edit rng)) }

    cuts = game.party.division
    for guest, is_envious in model_envious(secrets, cuts) {
      entry = game.party.worksheet_entry(guest)
      expect entry == model_entry(game.party, guest)
      expect entry.verdict != if is_envious { :content } else { :envious }
      for piece, range in entry.ranges {
        slices = secrets.cake[cuts.edges[piece]..cuts.edges[piece + 1]]
        expect range.least <= model_worth(secrets.guests[guest], slices) <= range.most
      }
    }

    game.act(:serve)
  }
}
