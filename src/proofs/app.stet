// The rules that `App.act` is proved to follow, each in a function of its own. They're worded apart
// from the code that they check, and the game never runs them.
part of app

// q asks first just when there are stars, or an unfinished party's servings, to lose.
spec fn App.asks_before_quitting(self) -> Bool {
  has_stars = @earlier_stars > 0 or @party.outcome == :won
  has_servings = @party.outcome is none and not @party.history.is_empty()
  has_stars or has_servings
}

// The game ends at a q that doesn't ask, or at a yes when it has.
spec fn App.ends_game(self, pressed: Action?) -> Bool {
  if @notice is some(shown) { return shown is :quit_question and pressed == :confirm }
  pressed == :quit and not @asks_before_quitting()
}

// Any key closes a notice. Only the question about giving up needs a party in play.
spec fn App.notice_after(self, pressed: Action?) -> Notice? {
  if @notice is not none { return none }
  action = try pressed
  match action {
    :help => :help
    :ask_to_give_up if @party.outcome is none => :give_up_question
    :quit if @asks_before_quitting() => :quit_question
    else => none
  }
}

// The key that closes a notice makes no move, unless it's a yes to giving up.
spec fn App.has_closed_notice(self, before: App, pressed: Action?) -> Bool {
  @selected == before.selected
    and @shows_worksheet == before.shows_worksheet
    and if before.notice == :give_up_question and pressed == :confirm {
      @party.outcome == :gave_up
    } else {
      identical(@party, before.party)
    }
}

// A fresh party follows one that's over. Only a win leads to the next occasion, or adds stars.
spec fn App.has_gone_on(self, before: App) -> Bool {
  ended = before.party
  is_won = ended.outcome == :won
  @party.is_fresh()
    and not @shows_worksheet
    and Int(@party.occasion)
      == min(Int(ended.occasion) + if is_won { 1 } else { 0 }, Occasion.all.size - 1)
    and @earlier_stars
      == before.earlier_stars + if is_won { ended.occasion.stars(ended.servings()) } else { 0 }
}

// An action in a party that's in play follows all of the rules below.
spec fn App.has_played(self, before: App, action: Action) -> Bool {
  @selected == before.selected_after(action)
    and @shows_worksheet == before.shows_worksheet_after(action)
    and @party.in_view == in_view_after(action, before.party, @party)
    and @party.draft == draft_after(action, before.party, @party)
    and @has_made_move(before, action)
}

// The choice of piece wraps around at both ends.
spec fn App.selected_after(self, action: Action) -> Int {
  last = @party.division.guests() - 1
  match action {
    :select(:left) => if @selected == 0 { last } else { @selected - 1 }
    :select(:right) => if @selected == last { 0 } else { @selected + 1 }
    else => @selected
  }
}

// Only w opens the worksheet, and only w and serving shut it.
spec fn App.shows_worksheet_after(self, action: Action) -> Bool {
  match action {
    :toggle_worksheet => not @shows_worksheet
    :serve => false
    else => @shows_worksheet
  }
}

// Looking stops at the first serving and at the latest. Undoing and serving show the latest.
spec fn in_view_after(action: Action, was: Party, now: Party) -> Int {
  match action {
    :look(:left) if was.in_view > 1 => was.in_view - 1
    :look(:right) if was.in_view < was.servings() => was.in_view + 1
    :undo | :serve => now.servings()
    else => was.in_view
  }
}

// Unserved cuts and plates become the draft when looking back replaces them. A serving drops it.
spec fn draft_after(action: Action, was: Party, now: Party) -> Division? {
  is_unserved = every serving in was.history { serving.division != was.division }
  match action {
    :look(_) | :undo if is_unserved and now.division != was.division => was.division
    :serve if now.servings() > was.servings() => none
    else => was.draft
  }
}

// What becomes of the cuts, the plates and the servings. Any other action leaves the party alone.
spec fn App.has_made_move(self, before: App, action: Action) -> Bool {
  (now, was) = (@party, before.party)
  last = was.division.guests() - 1
  knife = if before.selected == last { last } else { before.selected + 1 }
  match action {
    :slide(direction) => now.is_only_rearranged(was)
      and now.division.is_slid(was.division, knife, direction, was.smallest)
    :hand(guest) if guest <= last =>
      now.is_only_rearranged(was) and now.division.is_handed(was.division, before.selected, guest)
    :look(_) if now.in_view != was.in_view =>
      now.is_only_rearranged(was) and now.division == was.history[now.in_view - 1].division
    :look(:right) if was.matches_latest_serving() and was.draft is some(kept) =>
      now.is_only_rearranged(was) and now.division == kept
    :undo if was.last_serving() is some(serving) =>
      now.is_only_rearranged(was) and now.division == serving.division
    :serve if not was.matches_latest_serving() => now.division == was.division
      and now.matches_latest_serving()
      and now.servings() == was.servings() + 1
    :serve => now.is_only_rearranged(was) and now.division == was.division
    else => identical(now, was)
  }
}
