// Proves what the keys can do, by typing them: lay out any cuts and plates that have no slivers,
// win if those are fair, and return from looking back. The game never calls these.
part of keyboard

// It starts from any party in play, whatever has been done to it so far, and the target needn't be
// fair. The cuts never get stuck or have to back up, since each goes straight to its place.
pub fn key_in(edit game: App, target: Division) {
  proved require game.party.outcome is none and is_allowed(target, game)
  claim game.party.division == target and is_still_cutting(game, old game)

  game.act(action_for(:escape))  // This closes any notice.
  move_cuts_left(edit game, target)
  move_cuts_right(edit game, target)
  hand_out(edit game, target)
}

pub fn key_in_and_win(edit game: App, target: Division) {
  proved require game.party.outcome is none and game.party.would_be_fair(target)
  proved require target.has_no_slivers(game.party.smallest)
  claim game.party.outcome == :won and game.party.division == target
  claim game.party.has_puzzle_of(old game.party)

  key_in(edit game, target)
  game.act(action_for(:enter))
}

// Whether the target shares this cake among these guests, and has no slivers.
spec fn is_allowed(target: Division, game: App) -> Bool {
  target.guests() == game.party.division.guests()
    and target.slices() == game.party.division.slices()
    and target.has_no_slivers(game.party.smallest)
}

spec fn is_still_cutting(game: App, start: App) -> Bool {
  game.notice is none and game.party.outcome is none and game.party.is_only_rearranged(start.party)
}

// Places the cuts that have to go left. It works from the left, so that each has room.
fn move_cuts_left(edit game: App, target: Division) {
  spec before = old game.party.division
  proved require is_still_cutting(game, game) and is_allowed(target, game)
  claim is_still_cutting(game, old game)
  claim every edge, at in game.party.division.edges {
    at == min(before.edges[edge], target.edges[edge])
  }

  for cut in 1..target.guests() {
    invariant is_still_cutting(game, old game)
    invariant every edge, at in game.party.division.edges {
      at
        == if edge < cut { min(before.edges[edge], target.edges[edge]) } else { before.edges[edge] }
    }

    if game.party.division.edges[cut] > target.edges[cut] {
      move_cut(edit game, cut, target.edges[cut])
    }
  }
}

// Places the rest, working from the right.
fn move_cuts_right(edit game: App, target: Division) {
  spec before = old game.party.division
  proved require is_still_cutting(game, game) and is_allowed(target, game)
  proved require every edge, at in game.party.division.edges { at <= target.edges[edge] }
  claim is_still_cutting(game, old game) and game.party.division.edges == target.edges

  for cut in reverse 1..target.guests() {
    invariant is_still_cutting(game, old game)
    invariant every edge, at in game.party.division.edges {
      at == if edge < cut { before.edges[edge] } else { target.edges[edge] }
    }

    move_cut(edit game, cut, target.edges[cut])
  }
}

fn hand_out(edit game: App, target: Division) {
  proved require is_still_cutting(game, game) and is_allowed(target, game)
  claim is_still_cutting(game, old game)
  claim game.party.division.edges == (old game).party.division.edges
  claim game.party.division.plates == target.plates

  for guest, piece in target.plates {
    invariant is_still_cutting(game, old game)
    invariant every done in 0..guest { game.party.division.plates[done] == target.plates[done] }

    choose(edit game, piece)
    game.act(action_for(:char(['1', '2', '3', '4', '5'][guest])))
  }
}

// Each arrow brings the cut a slice closer.
fn move_cut(edit game: App, cut: Size, to: Size) {
  spec before = old game.party.division
  proved require is_still_cutting(game, game) and 1 <= cut < game.party.division.guests()
  proved require to - game.party.division.edges[cut - 1] >= game.party.smallest
  proved require game.party.division.edges[cut + 1] - to >= game.party.smallest
  claim is_still_cutting(game, old game)
  claim game.party.division.edges == before.edges.with_item_at(cut, to)

  choose(edit game, cut - 1)
  from = game.party.division.edges[cut]
  for done in 0..(to - from).abs() {
    invariant is_still_cutting(game, old game) and game.selected == cut - 1
    invariant every edge, at in game.party.division.edges {
      at
        == if edge != cut {
          before.edges[edge]
        } else if to < from {
          from - done
        } else {
          from + done
        }
    }

    game.act(action_for(if to < from { :left } else { :right }))
  }
}

fn choose(edit game: App, piece: Size) {
  proved require is_still_cutting(game, game) and piece < game.party.division.guests()
  claim game.selected == piece and game.notice is none and identical(game.party, old game.party)

  from = game.selected
  for done in 0..(piece - from).abs() {
    invariant game.notice is none and identical(game.party, old game.party)
    invariant game.selected == if piece < from { from - done } else { from + done }

    game.act(action_for(if piece < from { :up } else { :down }))
  }
}

// After any amount of looking back, the player can return to the cuts and plates that they had, and
// it costs no serving.
pub fn look_back_and_return(edit game: App, looks: [Key]) {
  proved require is_still_cutting(game, game)
  proved require every key in looks { key is :char('[' | ']' | 'u' | 'w') }
  claim game.party.division == (old game).party.division and is_still_cutting(game, old game)

  had = game.party.division
  for key in looks {
    invariant is_still_cutting(game, old game)

    // Unless they've been served, they're still laid out, or they're the draft behind a serving.
    invariant game.party.history.any(serving => serving.division == had)
      or game.party.division == had
      or (game.party.draft == had and game.party.matches_serving_in_view())

    game.act(action_for(key))
  }

  game.act(action_for(:char('u')))
  if game.party.history.find_where(serving => serving.division == had) is some(at) {
    for done in 0..game.party.servings() - 1 - at {
      invariant is_still_cutting(game, old game) and game.party.matches_serving_in_view()
      invariant game.party.in_view == game.party.servings() - done

      game.act(action_for(:char('[')))
    }
  } else {
    game.act(action_for(:char(']')))
  }
}
