// Finds a cake's fair answers by trying every way to cut it. The largest has a few thousand.
import ./division { Division }
import ./puzzle { Puzzle }

// Returns one fair division for each set of cuts that has any.
pub fn fair_answers(puzzle: Puzzle) -> List<Division> {
  worth_up_to = puzzle.guests.map(guest => {
    List.filled_by(puzzle.cake.size + 1, edge => guest.worth(puzzle.cake[..edge]))
  })

  all_edges(puzzle.cake.size, puzzle.guests.size).filter_map(edges => {
    favorites = worth_up_to.map(totals => favorite_pieces(totals, edges))
    var plates = List<Size>()
    if not hand_out(favorites, edit plates) { return none }
    some(Division.of(edges, plates) else panic("the search only makes valid divisions"))
  })
}

fn all_edges(slices: Size, pieces: Size) -> List<List<Size>> {
  if pieces == 1 { return [[0, slices]] }
  var all = List<List<Size>>()
  for last_cut in pieces - 1..slices {
    for edges in all_edges(last_cut, pieces - 1) { all.push(edges + [slices]) }
  }

  all
}

// The pieces that one guest would be content with.
fn favorite_pieces(worth_up_to: [Int], edges: [Size]) -> List<Size> {
  var favorites = List<Size>(), most = Int.min_value()
  for piece in 0..edges.size - 1 {
    worth = worth_up_to[edges[piece + 1]] - worth_up_to[edges[piece]]
    if worth > most { (favorites, most) = ([], worth) }
    if worth == most { favorites.push(piece) }
  }

  favorites
}

// Tries to give each guest who has no plate yet one of their favorites that's still free.
fn hand_out(favorites: [List<Size>], edit plates: List<Size>) -> Bool {
  if plates.size == favorites.size { return true }
  for piece in favorites[plates.size] {
    if plates.has(piece) { continue }
    plates.push(piece)
    if hand_out(favorites, edit plates) { return true }
    _ = plates.pop()
  }

  false
}
