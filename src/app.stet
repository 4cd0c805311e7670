// The state of the game, and what the player can do to it. It knows nothing about the screen.
part proofs/app, proofs/app_secrets

import random { Rng }
import ./division { Direction, Division, Smallest }
import ./occasion { Occasion }
import ./party { Party }

pub type Action =
  | select(Direction)
  | slide(Direction)
  | hand(Size)
  | look(Direction)
  | toggle_worksheet
  | undo
  | serve
  | next_party
  | ask_to_give_up
  | quit
  | confirm
  | help

// Something that's shown over the party, until the next key.
pub type Notice = help | give_up_question | quit_question

pub type App {
  seed: u64,
  // Bakes this occasion's cakes.
  rng: Rng,
  pub readonly party: Party,
  // The piece that the player is working on.
  pub readonly selected: Size = 0,
  // Whether the worksheet takes the place of the remarks, while the party is in play.
  pub readonly shows_worksheet: Bool = false,
  pub readonly notice: Notice? = none,
  pub readonly has_quit: Bool = false,
  earlier_stars: Size = 0,
}
  claim @selected < @party.division.guests()
  claim if @notice == :give_up_question { @party.outcome is none }
  // The smallest piece lasts for the whole game.
  claim every method { @party.smallest == (old @party).smallest }
  // A party in play is never replaced, and no serving is forgotten.
  claim every method {
    if (old @party).outcome is none {
      @party.has_puzzle_of(old @party) and @party.servings() >= (old @party).servings()
    }
  }
  // A party that's over stays as it is, until one that gives nothing away takes its place.
  claim every method {
    if (old @party).outcome is not none { identical(@party, old @party) or @party.is_fresh() }
  }

pub fn App.new(seed: u64, first: Occasion, smallest: Smallest = 1) -> App {
  claim result.party.is_fresh() and result.party.occasion == first and result.earlier_stars == 0
  claim result.party.smallest == smallest and not result.shows_worksheet

  var rng = random.new(seed)
  opening = Party.new(first, smallest, edit rng)
  App.of(opening, seed, rng)
}

// Starts a game at this party. `rng` bakes its later cakes, and `seed` those of later occasions.
pub fn App.of(take opening: Party, seed: u64, take rng: Rng) -> App {
  App { seed, rng, party: opening }
}

// The knife is in the cut on the selected piece's right. The last piece only has one on its left.
pub fn App.knife(self) -> Size { min(@selected + 1, @party.division.guests() - 1) }

pub fn App.party_stars(self) -> Size {
  claim (result > 0) == (@party.outcome == :won)

  if @party.outcome == :won { @party.occasion.stars(@party.servings()) } else { 0 }
}

pub fn App.total_stars(self) -> Size { @earlier_stars + @party_stars() }

// The last occasion repeats, with a new cake each time.
pub fn App.next_occasion(self) -> Occasion {
  if @party.outcome == :won and @party.occasion.following() is some(later) {
    later
  } else {
    @party.occasion
  }
}

// `pressed` is none for a key that means nothing, which still closes a notice.
pub fn App.act(edit self, pressed: Action?) {
  // proofs/app.stet spells out each of the rules that these name.
  spec before = old self
  spec is_playing = before.notice is none and before.party.outcome is none
  spec is_over = before.notice is none and before.party.outcome is not none

  claim @notice == before.notice_after(pressed)
  claim if not before.has_quit { @has_quit == before.ends_game(pressed) }
  claim if before.notice is not none { @has_closed_notice(before, pressed) }
  claim if is_playing {
    if pressed is some(action) { @has_played(before, action) } else { identical(self, before) }
  }

  // Only going on banks any stars, or replaces a party that's over.
  claim if is_over and pressed == :next_party {
    @has_gone_on(before)
  } else {
    @earlier_stars == before.earlier_stars and (not is_over or identical(@party, before.party))
  }

  // Looking is free. Nothing but serving costs a serving or gets a clue.
  claim if pressed != :serve and before.party.outcome is none {
    @party.history == before.party.history and @party.notebook == before.party.notebook
  }

  if @notice.take() is some(notice) {
    if notice is :give_up_question and pressed == :confirm { @party.give_up() }
    if notice is :quit_question and pressed == :confirm { @has_quit = true }
    return
  }

  action = pressed else return
  match action {
    :help => @notice = :help
    :quit if @has_something_to_lose() => @notice = :quit_question
    :quit => @has_quit = true
    :next_party if @party.outcome is not none => @start_next_party()
    else => if @party.outcome is none { @play(action) }
  }
}

fn App.play(edit self, action: Action) {
  proved require @party.outcome is none, @notice is none
  claim never panics

  guests = @party.division.guests()
  match action {
    :select(direction) => @selected = (@selected + direction.step).floor_mod(guests)
    :slide(direction) => @party.slide(@knife(), direction)
    :hand(guest) => if guest < guests { @party.hand(@selected, guest) }
    :look(:right) if @party.offers_draft() => @party.lay_out_draft()
    :look(direction) => @party.look_at(@party.in_view + direction.step)
    :toggle_worksheet => @shows_worksheet = not @shows_worksheet
    :undo => @party.undo()
    :serve => {
      // A key that bounces or is held down mustn't cost a serving. It only shows the latest again.
      if @party.matches_latest_serving() { @party.undo() } else { @party.serve() }
      @shows_worksheet = false
    }
    :ask_to_give_up => @notice = :give_up_question
    :next_party | :quit | :confirm | :help => {}
  }
}

fn App.has_something_to_lose(self) -> Bool {
  @total_stars() > 0 or (@party.outcome is none and @party.servings() > 0)
}

fn App.start_next_party(edit self) {
  proved require @party.outcome is not none

  // Each occasion starts again from the seed, so its cakes don't depend on how it was reached.
  next = @next_occasion()
  if next != @party.occasion { @rng = random.new(@seed) }

  @earlier_stars = @total_stars()
  @party = Party.new(next, @party.smallest, edit @rng)
  @selected = 0
  @shows_worksheet = false
}
