// One party, from the first cut to the last serving. The tastes are private to this module, so the
// screen can only show what's given out here.
part proofs/party, proofs/party_secrets

import random { Rng }
import ./bakery
import ./cake { Slice, Topping }
import ./deduction
import ./division { Direction, Division, Smallest }
import ./occasion { Occasion }
import ./puzzle { Puzzle }
import ./remark { Notes, Remark }
import ./tastes { Feeling, Tastes }
import ./worksheet

pub type Outcome = won | gave_up

pub data Serving { division: Division, remarks: List<Remark> }

pub type Party {
  pub readonly occasion: Occasion,
  pub readonly smallest: Smallest,
  puzzle: Puzzle,
  answer: Division,
  // The cake as it stands, which the next serving will use.
  pub readonly division: Division,
  pub readonly notebook: List<Notes>,
  // For each guest, the tastes that they could have. Each serving narrows these, so that the
  // worksheet never has to go through the history.
  possible: List<List<Tastes>>,
  // Every serving so far, oldest first.
  pub readonly history: List<Serving> = [],
  // The number of the serving whose remarks are shown, from 1. It's 0 until there is one.
  pub readonly in_view: Size = 0,
  // The last cuts and plates that looking back replaced before they had been served.
  pub readonly draft: Division? = none,
  pub readonly outcome: Outcome? = none,
}
  // There's always a fair answer, and the player is cutting the same cake for the same guests.
  claim @puzzle.is_envy_free(@answer) and @puzzle.fits(@division)
  claim @puzzle.guests.size == @occasion.guests
  // No piece is ever too small, and the fair answer doesn't need one that is.
  claim @division.has_no_slivers(@smallest) and @answer.has_no_slivers(@smallest)
  claim every serving in @history { serving.division.has_no_slivers(@smallest) }
  claim @in_view <= @history.size and (@in_view == 0) == @history.is_empty()
  // A draft can be laid out as it is. It's never been served, and doesn't outlast the party.
  claim if @draft is some(kept) {
    @puzzle.fits(kept)
      and kept.has_no_slivers(@smallest)
      and @outcome is none
      and every serving in @history { serving.division != kept }
  }
  // A party never ends with anyone envious.
  claim if @outcome is not none { @puzzle.is_envy_free(@division) }
  // A fair serving never goes unrewarded, and a win takes one.
  claim if @history.is_empty() { @outcome != :won }
  claim every at, serving in @history {
    @puzzle.is_envy_free(serving.division) == (@outcome == :won and at == @history.size - 1)
  }
  // Everything that the player has been told is true.
  claim is_true_notebook(@notebook, @puzzle.guests)
  claim every serving in @history { serving.is_true(@puzzle) }
  // The possible tastes are just those that fit what's been heard, so they include the real ones.
  claim every eater in @puzzle.guests { deduction.is_candidate(eater, @puzzle.cake) }
  claim @possible.size == @notebook.size and every guest, guesses in @possible {
    every guess: Tastes {
      guesses.has(guess) == is_possible(guess, @puzzle.cake, guest, @notebook[guest], @history)
    }
  }
  // The cake, the tastes and the smallest piece never change.
  claim every method {
    identical(@puzzle, old @puzzle) and @occasion == old @occasion and @smallest == old @smallest
  }
  // A taste is in the notebook once a clue has named it, and no sooner.
  claim every guest, notes in @notebook {
    every topping: Topping {
      if was_named(@history.last(), guest, topping) { notes.feeling(topping) is not none }
    }
  }
  claim every method {
    every guest, notes in @notebook {
      every topping: Topping {
        was_known = (old @notebook)[guest].feeling(topping) is not none
        (notes.feeling(topping) is not none)
          == (was_known or was_named(@history.last(), guest, topping))
      }
    }
  }
  // New clues always cost a serving, and earlier servings stay as they were.
  claim every method {
    @history == old @history
      or (@history.size == old @history.size + 1 and @history[..@history.size - 1] == old @history)
  }
  // Once the secrets are out, there's no going back to the cake.
  claim every method {
    if old @outcome is not none { identical(self, old self) }
  }

pub fn Party.new(occasion: Occasion, smallest: Smallest, edit rng: Rng) -> Party {
  claim result.occasion == occasion and result.smallest == smallest and result.is_fresh()

  (puzzle, answer) = bakery.bake(occasion, smallest, edit rng)
  Party.of(occasion, smallest, puzzle, answer)
}

// Starts a party with a cake that's already baked.
pub fn Party.of(
  occasion: Occasion,
  smallest: Smallest,
  take puzzle: Puzzle,
  take answer: Division,
) -> Party {
  proved require puzzle.is_envy_free(answer) and puzzle.guests.size == occasion.guests
  proved require answer.has_no_slivers(smallest) and puzzle.cake.size >= smallest * occasion.guests
  proved require every eater in puzzle.guests { deduction.is_candidate(eater, puzzle.cake) }

  division = Division.even(puzzle.cake.size, puzzle.guests.size)
  notebook = List.filled(puzzle.guests.size, Notes {})
  possible = List.filled(puzzle.guests.size, deduction.candidates(puzzle.cake))
  Party { occasion, smallest, puzzle, answer, division, notebook, possible }
}

pub fn Party.cake(self) -> [Slice] { @puzzle.cake }

pub fn Party.servings(self) -> Size { @history.size }

pub fn Party.last_serving(self) -> read Serving? { @history.last() }

pub fn Party.serving_in_view(self) -> read Serving? { @history.get(@in_view - 1) }

// The kinds of topping that are on this cake.
pub fn Party.menu(self) -> List<Topping> {
  Topping.all.filter(topping => cake.amount(@puzzle.cake, topping) > 0)
}

pub fn Party.revealed(self) -> Puzzle? {
  claim (result is none) == (@outcome is none)
  claim if result is some(secrets) { secrets == @puzzle }

  if @outcome is none { none } else { @puzzle }
}

// Only what the clues have given away, until the party is over.
pub fn Party.known_feeling(self, guest: Size, topping: Topping) -> Feeling? {
  require guest < @division.guests()
  claim if result is some(feeling) { feeling == @puzzle.guests[guest].feeling(topping) }
  claim (result is none) == (@outcome is none and @notebook[guest].feeling(topping) is none)

  if @outcome is none { return @notebook[guest].feeling(topping) }
  @puzzle.guests[guest].feeling(topping)
}

// What follows about the cake as it stands, from all that one guest has said.
pub fn Party.worksheet_entry(self, guest: Size) -> worksheet.Entry {
  require guest < @division.guests()
  claim never panics

  // It's never wrong.
  claim result.ranges.size == @division.guests() and every owner, piece in @division.plates {
    result.ranges[piece].least
      <= @puzzle.worth(@division, guest, owner)
      <= result.ranges[piece].most
  }

  claim if result.verdict is not :unsure {
    (result.verdict is :content) == @puzzle.is_content(@division, guest)
  }

  // It says all that follows from the possible tastes, and no more.
  claim result.sums_up(@possible[guest], @puzzle.cake, @division, guest)

  // The real tastes are among the possible ones, since all that the guest has said is true.
  prove every serving in @history {
    serving.is_explained(@puzzle.guests[guest], @puzzle.cake, guest)
  }

  prove @possible[guest].has(@puzzle.guests[guest])
  worksheet.work_out(@possible[guest], @puzzle.cake, @division, guest)
}

// Whether the cuts and plates are those of the latest serving.
pub fn Party.matches_latest_serving(self) -> Bool {
  claim result
    == (@last_serving() is some(serving)
      and serving.division.edges == @division.edges
      and serving.division.plates == @division.plates)

  @last_serving()?.division == @division
}

// Whether the remarks in view are about the cake as it stands.
pub fn Party.matches_serving_in_view(self) -> Bool {
  claim result == (@in_view > 0 and @history[@in_view - 1].division == @division)

  @serving_in_view()?.division == @division
}

// The draft comes after the latest serving, but never replaces changes to it.
pub fn Party.offers_draft(self) -> Bool {
  @draft is not none and @in_view == @servings() and @matches_serving_in_view()
}

pub fn Party.slide(edit self, cut: Size, direction: Direction) {
  require @outcome is none, 1 <= cut < @division.guests()
  claim never panics
  claim @is_only_rearranged(old self)
    and @division.is_slid(old @division, cut, direction, @smallest)
  claim @in_view == old @in_view

  @division.slide(cut, direction, @smallest)
}

pub fn Party.hand(edit self, piece: Size, guest: Size) {
  require @outcome is none, piece < @division.guests(), guest < @division.guests()
  claim never panics
  claim @is_only_rearranged(old self) and @division.is_handed(old @division, piece, guest)
  claim @in_view == old @in_view

  @division.hand(piece, guest)
}

// Brings the serving with this number into view, if there is one, and lays out its cuts and plates.
// The ones that they replace become the draft, unless they've been served.
pub fn Party.look_at(edit self, number: Int) {
  require @outcome is none
  claim @is_only_rearranged(old self)
  claim if 1 <= number <= @history.size {
    @in_view == number and @division == @history[number - 1].division
  } else {
    identical(self, old self)
  }

  if not 1 <= number <= @history.size { return }
  if not @history.any(serving => serving.division == @division) { @draft = @division }
  @in_view = number
  @division = @history[number - 1].division
}

// Goes back to the latest serving.
pub fn Party.undo(edit self) {
  require @outcome is none
  claim @is_only_rearranged(old self) and @in_view == @history.size
  claim @division == if @last_serving() is some(serving) { serving.division } else { old @division }

  @look_at(@history.size)
}

// The draft is kept, so it's offered again if the player undoes it by hand.
pub fn Party.lay_out_draft(edit self) {
  proved require @offers_draft()
  claim identical(self, Party { ..old self, division: @division }) and @draft == @division

  @division = @draft else panic("a draft is on offer")
}

pub fn Party.serve(edit self) {
  require @outcome is none

  // Any fair answer wins, and nothing else does.
  claim if @puzzle.is_envy_free(@division) { @outcome == :won } else { @outcome is none }
  claim @division == old @division
    and @matches_latest_serving()
    and @servings() == old @servings() + 1
  claim @in_view == @history.size

  remarks = List.filled_by(@notebook.size, guest => {
    remark.react(@puzzle, @division, guest, @notebook[guest])
  })

  @notebook = List.filled_by(remarks.size, guest => @notebook[guest].after(remarks[guest].clue))
  @possible = List.filled_by(remarks.size, guest => @possible[guest].filter(guess => {
    @notebook[guest].agree_with(guess)
      and deduction.explains(guess, @puzzle.cake, @division, guest, remarks[guest])
  }))

  if remarks.all(said => not said.is_envious) { @outcome = :won }
  @history.push(Serving { division: @division, remarks })
  @in_view = @history.size
  @draft = none
}

// Ends the party by laying out a fair answer.
pub fn Party.give_up(edit self) {
  proved require @outcome is none
  claim never panics
  claim @outcome == :gave_up and @servings() == old @servings()

  @division = @answer
  @draft = none
  @outcome = :gave_up
}
