// What a guest says about a serving: whether they're content, and one clue to why.
import ./cake { Slice, Topping, amount, topping_kinds }
import ./division { Division }
import ./puzzle { Puzzle, plate }
import ./tastes { Feeling, Tastes }

// Why a guest would take one plate and leave another.
pub type Clue = taste(Topping, Feeling) | bigger | tie

// A guest compares their plate with `other`'s. They'd take that one if they're envious, and their
// own if not.
pub data Remark { is_envious: Bool, other: Size, clue: Clue }

// What one guest has let slip so far.
pub data Notes { feelings: [Feeling?; topping_kinds] = [none; topping_kinds] }

pub fn Notes.feeling(self, topping: Topping) -> Feeling? { @feelings[Int(topping)] }

pub fn Notes.after(self, clue: Clue) -> Notes {
  var notes = copy self
  if clue is :taste(topping, feeling) { notes.feelings[Int(topping)] = feeling }
  notes
}

pub spec fn Notes.is_true(self, guest: Tastes) -> Bool {
  every topping: Topping {
    @feeling(topping) is none or @feeling(topping) == guest.feeling(topping)
  }
}

pub fn Notes.agree_with(self, guess: Tastes) -> Bool {
  claim result == @is_true(guess)

  Topping.all.all(
    topping => @feeling(topping) is none or @feeling(topping) == guess.feeling(topping)
  )
}

// What each clue tells the player.
pub spec fn Clue.is_true(self, guest: Tastes, taken: [Slice], left: [Slice]) -> Bool {
  match self {
    :taste(topping, feeling) => guest.feeling(topping) == feeling and match feeling {
      :loves | :likes => amount(taken, topping) > amount(left, topping)
      :hates | :ignores => amount(taken, topping) < amount(left, topping)
    }
    :bigger => taken.size > left.size
    :tie => guest.worth(taken) == guest.worth(left)
  }
}

pub spec fn Remark.is_true(self, puzzle: Puzzle, division: Division, guest: Size) -> Bool {
  count = puzzle.guests.size
  if not puzzle.fits(division) or guest >= count or @other >= count { return false }
  (taken, left) = if @is_envious { (@other, guest) } else { (guest, @other) }

  @other != guest
    and @is_envious == not puzzle.is_content(division, guest)
    and @is_envious
      == (puzzle.worth(division, guest, @other) > puzzle.worth(division, guest, guest))
    // No plate is worth more to them than the one that they'd take.
    and every owner in 0..count {
      puzzle.worth(division, guest, owner) <= puzzle.worth(division, guest, taken)
    }
    and not (@is_envious and @clue is :taste(_, :ignores))
    and @clue.is_true(
      puzzle.guests[guest],
      plate(puzzle.cake, division, taken),
      plate(puzzle.cake, division, left),
    )
}

// How telling a clue is: first whether it gives away a secret, and then how much it counts toward
// the guest's choice.
spec fn Clue.rank(self, guest: Tastes, notes: Notes, taken: [Slice], left: [Slice]) -> (Bool, Int) {
  match self {
    :taste(topping, _) => (
      notes.feeling(topping) is none,
      (amount(taken, topping) - amount(left, topping)) * guest.stated_points(topping),
    )
    :bigger => (false, taken.size - left.size)
    :tie => (false, 0)
  }
}

spec fn Remark.rank(
  self,
  puzzle: Puzzle,
  division: Division,
  guest: Size,
  notes: Notes,
) -> (Bool, Int) {
  require @is_true(puzzle, division, guest)

  (own, theirs) = (plate(puzzle.cake, division, guest), plate(puzzle.cake, division, @other))
  (taken, left) = if @is_envious { (theirs, own) } else { (own, theirs) }
  @clue.rank(puzzle.guests[guest], notes, taken, left)
}

// A clue that a guest could give. `points` is how much it counts toward their choice.
data Reason { clue: Clue, is_news: Bool = false, points: Int = 0 }

// Guests avoid repeating themselves, and otherwise say what matters most.
fn Reason.beats(self, other: Reason) -> Bool { (@is_news, @points) > (other.is_news, other.points) }

fn best_reason(
  guest: Tastes,
  notes: Notes,
  taken: [Slice],
  left: [Slice],
  is_envious: Bool,
) -> Reason {
  proved require guest.worth(taken) >= guest.worth(left)
  claim result.clue.is_true(guest, taken, left)
  claim not (is_envious and result.clue is :taste(_, :ignores))
  claim (result.is_news, result.points) == result.clue.rank(guest, notes, taken, left)
  claim every clue: Clue {
    if clue.is_true(guest, taken, left) and not (is_envious and clue is :taste(_, :ignores)) {
      clue.rank(guest, notes, taken, left) <= (result.is_news, result.points)
    }
  }

  // If nothing speaks for the plate that's taken, then it can't be worth more, so it's a tie.
  var best = Reason { clue: :tie }
  if taken.size > left.size {
    best = Reason { clue: :bigger, points: (taken.size - left.size) * tastes.slice_points }
  }

  for at, topping in Topping.all {
    invariant if best.clue is :tie {
      best == Reason { clue: :tie }
        and taken.size <= left.size
        and every seen in Topping.all[..at] {
          guest.points(taken, seen) <= guest.points(left, seen)
        }
    } else {
      best.clue.is_true(guest, taken, left)
    }

    invariant (best.is_news, best.points) == best.clue.rank(guest, notes, taken, left)
    invariant (false, max(taken.size - left.size, 0)) <= (best.is_news, best.points)
    invariant every seen in Topping.all[..at] {
      clue = Clue.taste(seen, guest.feeling(seen))
      if clue.is_true(guest, taken, left) and not (is_envious and guest.feeling(seen) is :ignores) {
        clue.rank(guest, notes, taken, left) <= (best.is_news, best.points)
      }
    }

    feeling = guest.feeling(topping)
    reason = Reason {
      clue: :taste(topping, feeling),
      is_news: notes.feeling(topping) is none,
      points: guest.points(taken, topping) - guest.points(left, topping),
    }

    // Not caring for what's on another plate explains being content, but it's no cause for envy.
    is_shrug =
      feeling is :ignores and amount(taken, topping) < amount(left, topping) and not is_envious
    if (reason.points > 0 or is_shrug) and reason.beats(best) { best = reason }
  }

  best
}

pub fn react(puzzle: Puzzle, division: Division, guest: Size, notes: Notes) -> Remark {
  require puzzle.fits(division), guest < puzzle.guests.size
  claim result.is_true(puzzle, division, guest)

  // Nothing else that they could truly say is more telling. An envious guest keeps to one plate.
  claim every unsaid: Remark {
    if unsaid.is_true(puzzle, division, guest)
        and (not result.is_envious or unsaid.other == result.other) {
      unsaid.rank(puzzle, division, guest, notes) <= result.rank(puzzle, division, guest, notes)
    }
  }

  own = plate(puzzle.cake, division, guest)
  if puzzle.envied(division, guest) is some(rival) {
    wanted = plate(puzzle.cake, division, rival)
    reason = best_reason(puzzle.guests[guest], notes, wanted, own, is_envious: true)
    return Remark { is_envious: true, other: rival, clue: reason.clue }
  }

  var best: (Size, Reason)? = none
  for other in 0..puzzle.guests.size {
    invariant best is not none or other == 0 or (other == 1 and guest == 0)
    invariant if best is some((named, reason)) {
      said = Remark { is_envious: false, other: named, clue: reason.clue }
      said.is_true(puzzle, division, guest)
        and said.rank(puzzle, division, guest, notes) == (reason.is_news, reason.points)
    }

    invariant every unsaid: Remark {
      if unsaid.is_true(puzzle, division, guest) and unsaid.other < other {
        best is some((_, reason))
          and unsaid.rank(puzzle, division, guest, notes) <= (reason.is_news, reason.points)
      }
    }

    if other == guest { continue }
    theirs = plate(puzzle.cake, division, other)
    reason = best_reason(puzzle.guests[guest], notes, own, theirs, is_envious: false)
    if best is some((_, so_far)) and not reason.beats(so_far) { continue }
    best = (other, reason)
  }

  (other, reason) = best else panic("nobody eats alone")
  Remark { is_envious: false, other, clue: reason.clue }
}
