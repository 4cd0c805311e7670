// The state of the game, and what the player can do to it. It knows nothing about the screen.
import random { Rng }
import ./division { Direction, Division, Smallest }
import ./occasion { Occasion }
import ./party { Party }

pub type Action =
  | select(Direction)
  | slide(Direction)
  | hand(Size)
  | look(Direction)
  | toggle_worksheet
  | undo
  | serve
  | next_party
  | ask_to_give_up
  | quit
  | confirm
  | help

// Something that's shown over the party, until the next key.
pub type Notice = help | give_up_question | quit_question

pub type App {
  seed: u64,
  // Bakes this occasion's cakes.
  rng: Rng,
  pub readonly party: Party,
  // The piece that the player is working on.
  pub readonly selected: Size = 0,
  // Whether the worksheet takes the place of the remarks, while the party is in play.
  pub readonly shows_worksheet: Bool = false,
  pub readonly notice: Notice? = none,
  pub readonly has_quit: Bool = false,
  earlier_stars: Size = 0,
}
  claim @selected < @party.division.guests()
  claim if @notice == :give_up_question { @party.outcome is none }
  // The smallest piece lasts for the whole game.
  claim every method { @party.smallest == (old @party).smallest }
  // A party in play is never replaced, and no serving is forgotten.
  claim every method {
    if (old @party).outcome is none {
      @party.has_puzzle_of(old @party) and @party.servings() >= (old @party).servings()
    }
  }
  // A party that's over stays as it is, until one that gives nothing away takes its place.
  claim every method {
    if (old @party).outcome is not none { identical(@party, old @party) or @party.is_fresh() }
  }

pub fn App.new(seed: u64, first: Occasion, smallest: Smallest = 1) -> App {
  claim result.party.is_fresh() and result.party.occasion == first and result.earlier_stars == 0
  claim result.party.smallest == smallest and not result.shows_worksheet

  var rng = random.new(seed)
  opening = Party.new(first, smallest, edit rng)
  App.of(opening, seed, rng)
}

// Starts a game at this party. `rng` bakes its later cakes, and `seed` those of later occasions.
pub fn App.of(take opening: Party, seed: u64, take rng: Rng) -> App {
  App { seed, rng, party: opening }
}

// The knife is in the cut on the selected piece's right. The last piece only has one on its left.
pub fn App.knife(self) -> Size { min(@selected + 1, @party.division.guests() - 1) }

pub fn App.party_stars(self) -> Size {
  claim (result > 0) == (@party.outcome == :won)

  if @party.outcome == :won { @party.occasion.stars(@party.servings()) } else { 0 }
}

pub fn App.total_stars(self) -> Size { @earlier_stars + @party_stars() }

// The last occasion repeats, with a new cake each time.
pub fn App.next_occasion(self) -> Occasion {
  if @party.outcome == :won and @party.occasion.following() is some(later) {
    later
  } else {
    @party.occasion
  }
}

fn App.start_next_party(edit self) {
  proved require @party.outcome is not none

  // Each occasion starts again from the seed, so its cakes don't depend on how it was reached.
  next = @next_occasion()
  if next != @party.occasion { @rng = random.new(@seed) }

  @earlier_stars = @total_stars()
  @party = Party.new(next, @party.smallest, edit @rng)
  @selected = 0
  @shows_worksheet = false
}

fn App.has_something_to_lose(self) -> Bool {
  @total_stars() > 0 or (@party.outcome is none and @party.servings() > 0)
}

// What each action does to a party in play.
spec fn App.has_played(self, before: App, action: Action) -> Bool {
  (now, was) = (@party, before.party)
  last = was.division.guests() - 1
  selected = match action {
    :select(:left) => if before.selected == 0 { last } else { before.selected - 1 }
    :select(:right) => if before.selected == last { 0 } else { before.selected + 1 }
    else => before.selected
  }

  notice: Notice? = match action {
    :help => :help
    :ask_to_give_up => :give_up_question
    :quit if before.earlier_stars > 0 or was.servings() > 0 => :quit_question
    else => none
  }

  in_view = match action {
    :look(:left) if was.in_view > 1 => was.in_view - 1
    :look(:right) if was.in_view < was.servings() => was.in_view + 1
    :undo | :serve => now.servings()
    else => was.in_view
  }

  shows_worksheet = match action {
    :toggle_worksheet => not before.shows_worksheet
    :serve => false
    else => before.shows_worksheet
  }

  is_unserved = every serving in was.history { serving.division != was.division }
  draft: Division? = match action {
    :look(_) | :undo if is_unserved and now.division != was.division => was.division
    :serve if now.servings() > was.servings() => none
    else => was.draft
  }

  if @shows_worksheet != shows_worksheet or now.draft != draft { return false }
  @selected == selected and @notice == notice and now.in_view == in_view and match action {
    :slide(direction) => now.is_only_rearranged(was)
      and now.division.is_slid(
        was.division,
        if selected == last { last } else { selected + 1 },
        direction,
        was.smallest,
      )
    :hand(guest) if guest <= last =>
      now.is_only_rearranged(was) and now.division.is_handed(was.division, before.selected, guest)
    :look(_) if in_view != was.in_view =>
      now.is_only_rearranged(was) and now.division == was.history[in_view - 1].division
    :look(:right) if was.matches_latest_serving() and was.draft is some(kept) =>
      now.is_only_rearranged(was) and now.division == kept
    :undo if was.last_serving() is some(serving) =>
      now.is_only_rearranged(was) and now.division == serving.division
    :serve if not was.matches_latest_serving() => now.division == was.division
      and now.matches_latest_serving()
      and now.servings() == was.servings() + 1
    :serve => now.is_only_rearranged(was) and now.division == was.division
    else => identical(now, was)
  }
}

// `pressed` is none for a key that means nothing, which still closes a notice.
pub fn App.act(edit self, pressed: Action?) {
  spec is_playing = old @notice is none and (old @party).outcome is none
  spec is_over = old @notice is none and (old @party).outcome is not none
  spec has_stars = old @earlier_stars > 0 or (old @party).outcome == :won
  spec has_servings = (old @party).outcome is none and not (old @party).history.is_empty()

  claim if is_playing {
    if pressed is some(action) { @has_played(old self, action) } else { identical(self, old self) }
  }

  // The key that closes a notice does nothing else, unless it's a yes to a question.
  claim if old @notice is some(shown) {
    @notice is none
      and @selected == old @selected
      and @shows_worksheet == old @shows_worksheet
      and if shown is :give_up_question and pressed == :confirm {
        @party.outcome == :gave_up
      } else {
        identical(@party, old @party)
      }
  }

  // Looking is free. Nothing but serving costs a serving or gets a clue.
  claim if pressed != :serve and (old @party).outcome is none {
    @party.history == (old @party).history and @party.notebook == (old @party).notebook
  }

  // Quitting takes a yes, unless there are no stars or servings to lose.
  claim if not old @has_quit {
    @has_quit
      == if old @notice is some(shown) {
        shown is :quit_question and pressed == :confirm
      } else {
        pressed == :quit and not has_stars and not has_servings
      }
  }

  // The help and the question about quitting still open once a party is over.
  claim if is_over {
    (@notice == :help) == (pressed == :help)
      and (@notice == :quit_question) == (pressed == :quit and has_stars)
  }

  // Only a win leads to the next occasion, and only a win adds stars.
  claim if is_over and pressed == :next_party {
    ended = old @party
    is_won = ended.outcome == :won
    @party.is_fresh()
      and not @shows_worksheet
      and Int(@party.occasion)
        == min(Int(ended.occasion) + if is_won { 1 } else { 0 }, Occasion.all.size - 1)
      and @earlier_stars
        == old @earlier_stars + if is_won { ended.occasion.stars(ended.servings()) } else { 0 }
  } else {
    @earlier_stars == old @earlier_stars and (not is_over or identical(@party, old @party))
  }

  if @notice.take() is some(notice) {
    if notice is :give_up_question and pressed == :confirm { @party.give_up() }
    if notice is :quit_question and pressed == :confirm { @has_quit = true }
    return
  }

  action = pressed else return
  match action {
    :help => @notice = :help
    :quit if @has_something_to_lose() => @notice = :quit_question
    :quit => @has_quit = true
    :next_party if @party.outcome is not none => @start_next_party()
    else => if @party.outcome is none { @play(action) }
  }
}

fn App.play(edit self, action: Action) {
  proved require @party.outcome is none, @notice is none
  claim never panics

  guests = @party.division.guests()
  match action {
    :select(direction) => @selected = (@selected + direction.step).floor_mod(guests)
    :slide(direction) => @party.slide(@knife(), direction)
    :hand(guest) => if guest < guests { @party.hand(@selected, guest) }
    :look(:right) if @party.offers_draft() => @party.lay_out_draft()
    :look(direction) => @party.look_at(@party.in_view + direction.step)
    :toggle_worksheet => @shows_worksheet = not @shows_worksheet
    :undo => @party.undo()
    :serve => {
      // A key that bounces or is held down mustn't cost a serving. It only shows the latest again.
      if @party.matches_latest_serving() { @party.undo() } else { @party.serve() }
      @shows_worksheet = false
    }
    :ask_to_give_up => @notice = :give_up_question
    :next_party | :quit | :confirm | :help => {}
  }
}

// Nothing that the screen asks the game depends on a secret, or on the generator that baked it.
pub proof fn secrets_are_kept(one: App, other: App) {
  require one.party.differs_only_in_secrets(other.party)
  require one.selected == other.selected, one.earlier_stars == other.earlier_stars
  claim one.knife() == other.knife() and one.next_occasion() == other.next_occasion()
  claim one.party_stars() == other.party_stars() and one.total_stars() == other.total_stars()
}
