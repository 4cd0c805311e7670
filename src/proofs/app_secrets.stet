// Proves that the rest of the game keeps the secrets that its party does.
part of app

// Nothing that the screen asks the game depends on a secret, or on the generator that baked it.
pub proof fn secrets_are_kept(one: App, other: App) {
  require one.party.differs_only_in_secrets(other.party)
  require one.selected == other.selected, one.earlier_stars == other.earlier_stars
  claim one.knife() == other.knife() and one.next_occasion() == other.next_occasion()
  claim one.party_stars() == other.party_stars() and one.total_stars() == other.total_stars()
}
