// Makes up a cake and its guests' tastes.
import random { Rng }
import ./cake { Slice, Topping, amount, spots_per_slice, topping_kinds }
import ./deduction
import ./division { Division, Smallest }
import ./occasion { Occasion }
import ./puzzle { Puzzle }
import ./solver
import ./tastes { Feeling, Tastes }

// A cake with more than this many times its occasion's `answers` is too easy.
const max_answer_ratio = 3

// Returns a puzzle and a fair answer with no slivers. With cuts only between slices, many cakes
// have no fair answer at all, so this bakes until it gets one that suits the occasion.
pub fn bake(occasion: Occasion, smallest: Smallest, edit rng: Rng) -> (Puzzle, Division) {
  claim result.0.is_envy_free(result.1) and result.1.has_no_slivers(smallest)
  claim result.0.guests.size == occasion.guests and result.0.cake.size == occasion.slices
  claim are_varied(result.0.guests)
  claim every guest in result.0.guests { deduction.is_candidate(guest, result.0.cake) }
  claim if Division.even(occasion.slices, occasion.guests) returns even {
    result.0.needs_other_cuts(even.edges)
  }

  opening = Division.even(occasion.slices, occasion.guests)
  loop {
    menu = rng.sample(Topping.all, occasion.toppings)
    cake = decorate(occasion.slices, menu, edit rng)
    puzzle = Puzzle { cake, guests: invite(occasion, menu, edit rng) }
    if menu.any(topping => amount(cake, topping) == 0) { continue }

    answers = solver.fair_answers(puzzle)
    if not occasion.answers <= answers.size <= occasion.answers * max_answer_ratio { continue }
    if answers.any(answer => answer.edges == opening.edges) { continue }

    // The count above includes answers with slivers, since there may be too few cuts without them.
    allowed = answers.filter(answer => answer.has_no_slivers(smallest))
    answer = rng.choice(allowed) else continue
    if not puzzle.is_fair(answer) { panic("the solver's answer isn't fair") }
    return (puzzle, answer)
  }
}

// Each topping lands in one large heap and one small one.
fn decorate(slices: Size, menu: [Topping], edit rng: Rng) -> List<Slice> {
  claim result.size == slices

  var cake = List.filled(slices, Slice {})
  share = slices / menu.size
  for topping in menu {
    scatter(edit cake, topping, rng.between(share + 1, share + 3), edit rng)
  }

  for topping in menu {
    scatter(edit cake, topping, rng.between(2, share + 1), edit rng)
  }

  cake
}

// Drops a handful around one slice. Any that land on a full slice or past an end roll off.
fn scatter(edit cake: List<Slice>, topping: Topping, handful: Int, edit rng: Rng) {
  claim cake.size == old cake.size

  center = rng.below(cake.size)
  for _ in 0..handful {
    at = center + rng.between(-1, 1) + rng.between(-1, 1)
    edit slice = cake.get(at) else continue
    free = List.filled_by(spots_per_slice, spot => spot).filter(spot => slice.spots[spot] is none)
    if rng.choice(free) is some(spot) { slice.spots[spot] = topping }
  }
}

// Each guest loves exactly one topping, and no two have all the same tastes.
pub spec fn are_varied(guests: [Tastes]) -> Bool {
  guests.all_distinct(guest => guest)
    and every guest in guests { guest.feelings.count_of(:loves) == 1 }
}

spec fn cares_only_for(guest: Tastes, menu: [Topping]) -> Bool {
  every topping: Topping { menu.has(topping) or guest.feeling(topping) is :ignores }
}

fn invite(occasion: Occasion, menu: [Topping], edit rng: Rng) -> List<Tastes> {
  proved require menu.all_distinct(topping => topping)
  claim result.size == occasion.guests and are_varied(result)
  claim every guest in result { cares_only_for(guest, menu) }

  feelings = [Feeling.loves]
    + List.filled(occasion.likes, Feeling.likes)
    + List.filled(occasion.hates, Feeling.hates)

  var guests = List<Tastes>()
  while guests.size < occasion.guests {
    invariant guests.size <= occasion.guests and are_varied(guests)
    invariant every invited in guests { cares_only_for(invited, menu) }

    // Rivals all keep the menu's first topping as the one that they love.
    var order = copy menu, guest = Tastes {}
    kept = if guests.size < occasion.rivals { 1 } else { 0 }
    rng.shuffle(edit order[kept..])
    for at, feeling in feelings {
      invariant cares_only_for(guest, menu)
      invariant every i in 0..topping_kinds {
        (guest.feelings[i] == :loves) == (at > 0 and i == Int(order[0]))
      }

      guest.feelings[Int(order[at])] = feeling
    }

    guests.push_unique(guest)
  }

  rng.shuffle(edit guests)
  guests
}
