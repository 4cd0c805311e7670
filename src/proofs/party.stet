// The terms in the claims about a party. The game never runs these.
part of party

// How a party opens: the guests differ, the cuts need moving, and nothing has been given away.
pub spec fn Party.is_fresh(self) -> Bool {
  bakery.are_varied(@puzzle.guests)
    and @puzzle.needs_other_cuts(@division.edges)
    and @division.is_even()
    and @outcome is none
    and @history.is_empty()
    and @draft is none
    and every notes in @notebook {
      every topping: Topping { notes.feeling(topping) is none }
    }
}

// Whether the cake, the tastes and the smallest piece are the same.
pub spec fn Party.has_puzzle_of(self, other: Party) -> Bool {
  identical(@puzzle, other.puzzle) and @occasion == other.occasion and @smallest == other.smallest
}

// Whether only the cuts, the plates, the draft and the serving in view have changed since `before`.
pub spec fn Party.is_only_rearranged(self, before: Party) -> Bool {
  @has_puzzle_of(before)
    and @notebook == before.notebook
    and @history == before.history
    and @outcome == before.outcome
}

// Whether these cuts and plates would leave nobody envious.
pub spec fn Party.would_be_fair(self, division: Division) -> Bool { @puzzle.is_envy_free(division) }

spec fn was_named(serving: Serving?, guest: Size, topping: Topping) -> Bool {
  serving is some(served)
    and served.remarks.get(guest) is some(said)
    and said.clue is :taste(named, _)
    and named == topping
}

spec fn is_true_notebook(notebook: [Notes], guests: [Tastes]) -> Bool {
  notebook.size == guests.size and every guest, notes in notebook { notes.is_true(guests[guest]) }
}

spec fn Serving.is_true(self, puzzle: Puzzle) -> Bool {
  @remarks.size == puzzle.guests.size
    and every guest, said in @remarks { said.is_true(puzzle, @division, guest) }
}

spec fn is_possible(
  guess: Tastes,
  cake: [Slice],
  guest: Size,
  notes: Notes,
  history: [Serving],
) -> Bool {
  deduction.is_candidate(guess, cake)
    and notes.is_true(guess)
    and every serving in history { serving.is_explained(guess, cake, guest) }
}

// Whether the guest would have been content or envious as they said, had they these tastes, and no
// plate would have been worth more than the one that they asked for.
spec fn Serving.is_explained(self, guess: Tastes, cake: [Slice], guest: Size) -> Bool {
  said = @remarks.get(guest) else return false
  count = @division.guests()
  if @division.slices() != cake.size or guest >= count or said.other >= count { return false }

  said.is_envious == not deduction.is_best(guess, cake, @division, guest)
    and (not said.is_envious or deduction.is_best(guess, cake, @division, said.other))
}
