// Proves that a party in play keeps its secrets from the screen.
part of party

// Whether two parties in play differ in nothing but the guests' tastes and the baker's answer.
pub spec fn Party.differs_only_in_secrets(self, other: Party) -> Bool {
  @outcome is none
    and other.outcome is none
    and @occasion == other.occasion
    and @smallest == other.smallest
    and @puzzle.cake == other.puzzle.cake
    and @division == other.division
    and @notebook == other.notebook
    and @history == other.history
    and @in_view == other.in_view
    and @draft == other.draft
}

// Nothing that a party in play gives out depends on a secret. A new method for the screen belongs
// here too.
pub proof fn secrets_are_kept(one: Party, other: Party) {
  require one.differs_only_in_secrets(other)
  claim one.cake() == other.cake() and one.menu() == other.menu()
  claim one.servings() == other.servings() and one.serving_in_view() == other.serving_in_view()
  claim one.matches_latest_serving() == other.matches_latest_serving()
    and one.matches_serving_in_view() == other.matches_serving_in_view()
  claim one.offers_draft() == other.offers_draft() and one.revealed() == other.revealed()
  claim every guest in 0..one.division.guests() {
    every topping: Topping {
      one.known_feeling(guest, topping) == other.known_feeling(guest, topping)
    }
  }

  claim every guest in 0..one.division.guests() {
    one.worksheet_entry(guest) == other.worksheet_entry(guest)
  } by {
    (ours, theirs) = (one.possible[guest], other.possible[guest])
    prove every guess: Tastes { ours.has(guess) == theirs.has(guess) }
    worksheet.same_tastes_same_entry(
      one.worksheet_entry(guest),
      other.worksheet_entry(guest),
      ours,
      theirs,
      one.cake(),
      one.division,
      guest,
    )
  }
}
