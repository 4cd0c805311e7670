// Finds a cake's fair answers by trying every way to cut it. The largest has a few thousand.
part proofs/solver

import ./division { Division }
import ./puzzle { Puzzle }

// Returns one fair division for each set of cuts that has any.
pub fn fair_answers(puzzle: Puzzle) -> List<Division> {
  // No cuts that can be served fairly are missed.
  claim every fair: Division {
    if puzzle.is_envy_free(fair) { result.any(answer => answer.edges == fair.edges) }
  }

  worth_up_to = puzzle.guests.map(guest => {
    List.filled_by(puzzle.cake.size + 1, edge => guest.worth(puzzle.cake[..edge]))
  })

  prove every fair: Division {
    if puzzle.is_envy_free(fair) {
      are_edges(fair.edges, puzzle.cake.size, puzzle.guests.size)
        and suits_everyone(worth_up_to, fair.edges, fair.plates)
    }
  } by {
    fair_suits_everyone(puzzle, worth_up_to, fair)
  }

  all_edges(puzzle.cake.size, puzzle.guests.size)
    .filter_map(edges => serve_fairly(worth_up_to, edges))
}

// Hands out the pieces between these edges so that each guest has a favorite, if that can be done.
fn serve_fairly(worth_up_to: [List<Int>], edges: [Size]) -> Division? {
  claim if result is some(answer) { answer.edges == edges }
  claim if result is none {
    every plates: List<Size> { not suits_everyone(worth_up_to, edges, plates) }
  }

  favorites = worth_up_to.map(totals => favorite_pieces(totals, edges))
  var plates = List<Size>()
  if not hand_out(favorites, edit plates) { return none }
  some(Division.of(edges, plates) else panic("the search only makes valid divisions"))
}

fn all_edges(slices: Size, pieces: Size) -> List<List<Size>> {
  claim every edges: List<Size> {
    if are_edges(edges, slices, pieces) { result.has(edges) }
  }

  if pieces == 1 { return [[0, slices]] }

  var all = List<List<Size>>()
  for last_cut in pieces - 1..slices {
    invariant every edges: List<Size> {
      if are_edges(edges, slices, pieces) and edges[pieces - 1] < last_cut { all.has(edges) }
    }

    spec earlier = all
    shorter = all_edges(last_cut, pieces - 1)
    for at, edges in shorter {
      invariant all.size == earlier.size + at and earlier.is_prefix_of(all)

      all.push(edges + [slices])
    }

    // Any edges that end with this cut are one of the shorter lists, and then the cake's end.
    prove every edges: List<Size> {
      if are_edges(edges, slices, pieces) and edges[pieces - 1] == last_cut { all.has(edges) }
    } by {
      prove are_edges(edges[..pieces], last_cut, pieces - 1)
    }
  }

  all
}

// The pieces that one guest would be content with.
fn favorite_pieces(worth_up_to: [Int], edges: [Size]) -> List<Size> {
  claim every piece: Size {
    if is_favorite(worth_up_to, edges, piece) { result.has(piece) }
  }

  var favorites = List<Size>(), most = Int.min_value()
  for piece in 0..edges.size - 1 {
    invariant most == Int.min_value()
      or any seen in 0..piece { worth_of(worth_up_to, edges, seen) == most }
    invariant every seen in 0..piece {
      if is_favorite(worth_up_to, edges, seen) {
        favorites.has(seen) and worth_of(worth_up_to, edges, seen) == most
      }
    }

    worth = worth_up_to[edges[piece + 1]] - worth_up_to[edges[piece]]
    if worth > most { (favorites, most) = ([], worth) }
    if worth == most { favorites.push(piece) }
  }

  favorites
}

// Tries to give each guest who has no plate yet one of their favorites that's still free.
fn hand_out(favorites: [List<Size>], edit plates: List<Size>) -> Bool {
  claim result or plates == old plates
  claim result or every all: List<Size> {
    not (is_matching(favorites, all) and (old plates).is_prefix_of(all))
  }

  if plates.size == favorites.size { return true }
  for at, piece in favorites[plates.size] {
    invariant every all: List<Size> {
      if is_matching(favorites, all) and plates.is_prefix_of(all) {
        not favorites[plates.size][..at].has(all[plates.size])
      }
    }

    if plates.has(piece) { continue }
    plates.push(piece)
    if hand_out(favorites, edit plates) { return true }
    _ = plates.pop()
  }

  false
}
