// The terms in the proof that the search misses no fair cuts.
part of solver

// Whether the edges cut this many slices into this many pieces.
spec fn are_edges(edges: [Size], slices: Int, pieces: Int) -> Bool {
  pieces >= 1
    and edges.size == pieces + 1
    and edges[0] == 0
    and edges[pieces] == slices
    and every i in 0..pieces { edges[i] < edges[i + 1] }
}

spec fn worth_of(worth_up_to: [Int], edges: [Size], piece: Int) -> Int {
  (worth_up_to.get(edges.get(piece + 1) else 0) else 0)
    - (worth_up_to.get(edges.get(piece) else 0) else 0)
}

spec fn is_favorite(worth_up_to: [Int], edges: [Size], piece: Int) -> Bool {
  0 <= piece < edges.size - 1 and every other in 0..edges.size - 1 {
    worth_of(worth_up_to, edges, other) <= worth_of(worth_up_to, edges, piece)
  }
}

// Whether each guest has a piece of their own, and no piece is worth more to them.
spec fn suits_everyone(worth_up_to: [List<Int>], edges: [Size], plates: [Size]) -> Bool {
  plates.size == worth_up_to.size
    and plates.all_distinct(piece => piece)
    and every guest, piece in plates { is_favorite(worth_up_to[guest], edges, piece) }
}

// The same, once their favorites have been listed.
spec fn is_matching(favorites: [List<Size>], plates: [Size]) -> Bool {
  plates.size == favorites.size
    and plates.all_distinct(piece => piece)
    and every guest, piece in plates { favorites[guest].has(piece) }
}

// The running totals give each piece the worth that the puzzle does.
proof fn fair_suits_everyone(puzzle: Puzzle, worth_up_to: [List<Int>], fair: Division) {
  require puzzle.is_envy_free(fair), worth_up_to.size == puzzle.guests.size
  require every guest, totals in worth_up_to {
    totals.size == puzzle.cake.size + 1 and every edge, total in totals {
      total == puzzle.guests[guest].stated_worth(puzzle.cake[..edge])
    }
  }

  claim suits_everyone(worth_up_to, fair.edges, fair.plates)

  pigeonhole_in_range(fair.plates, piece => piece, 0, fair.plates.size)
}
