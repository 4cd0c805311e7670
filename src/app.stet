// The state of the game, and what the player can do to it. It knows nothing about the screen.
import random { Rng }
import ./division { Direction }
import ./occasion { Occasion }
import ./party { Party }

pub type Action =
  | select(Direction)
  | slide(Direction)
  | hand(Size)
  | undo
  | serve
  | next_party
  | ask_to_give_up
  | confirm
  | help

// Something that's shown over the party, until the next key.
pub type Notice = help | give_up_question

pub type App {
  rng: Rng,
  pub readonly party: Party,
  // The piece that the player is working on.
  pub readonly selected: Size = 0,
  pub readonly notice: Notice? = none,
  earlier_stars: Size = 0,
}

pub fn App.new(seed: u64, first: Occasion) -> App {
  var rng = random.new(seed)
  opening = Party.new(first, edit rng)
  App.of(opening, rng)
}

// Starts a game at this party. `rng` bakes the later cakes.
pub fn App.of(take opening: Party, take rng: Rng) -> App { App { rng, party: opening } }

// The knife is in the cut on the selected piece's right. The last piece only has one on its left.
pub fn App.knife(self) -> Size { min(@selected + 1, @party.division.guests() - 1) }

pub fn App.party_stars(self) -> Size {
  if @party.outcome == :won { @party.occasion.stars(@party.servings) } else { 0 }
}

pub fn App.total_stars(self) -> Size { @earlier_stars + @party_stars() }

// The last occasion repeats, with a new cake each time.
pub fn App.next_occasion(self) -> Occasion {
  if @party.outcome == :won and @party.occasion.following() is some(later) {
    later
  } else {
    @party.occasion
  }
}

fn App.start_next_party(edit self) {
  @earlier_stars = @total_stars()
  @party = Party.new(@next_occasion(), edit @rng)
  @selected = 0
}

// `pressed` is none for a key that means nothing, which still closes a notice.
pub fn App.act(edit self, pressed: Action?) {
  if @notice.take() is some(notice) {
    if notice is :give_up_question and pressed == :confirm { @party.give_up() }
    return
  }

  action = pressed else return
  match action {
    :help => @notice = :help
    :next_party if @party.outcome is not none => @start_next_party()
    else => if @party.outcome is none { @play(action) }
  }
}

fn App.play(edit self, action: Action) {
  guests = @party.division.guests()
  match action {
    :select(direction) => @selected = (@selected + direction.step).floor_mod(guests)
    :slide(direction) => @party.slide(@knife(), direction)
    :hand(guest) => if guest < guests { @party.hand(@selected, guest) }
    :undo => @party.undo()
    // A key that bounces or is held down mustn't cost a serving.
    :serve => if not @party.is_as_served() { @party.serve() }
    :ask_to_give_up => @notice = :give_up_question
    :next_party | :confirm | :help => {}
  }
}
