// Where the cuts are, and who gets which piece. Pieces are numbered from the left.

pub table Direction | step: Int {
  left              | -1
  right             | 1
}

// The fewest slices that a piece may have. A piece with fewer is a sliver.
pub type Smallest = Int where 1 <= it <= 3, "has to be 1, 2 or 3"

pub type Division {
  // Piece i runs from edge i up to edge i + 1. The outer edges are the cake's ends, and the rest
  // are cuts.
  pub readonly edges: List<Size>,
  // For each guest, the piece on their plate.
  pub readonly plates: List<Size>,
}
  // There's a piece for each guest, none is empty, and they don't overlap or leave a gap.
  claim @plates.size >= 2 and @edges.size == @plates.size + 1 and @edges[0] == 0
  claim every j in 0..@edges.size {
    every i in 0..j { @edges[i] < @edges[j] }
  }
  // Each guest has a piece, and no two have the same one.
  claim every piece in @plates { piece < @plates.size }
  claim every j in 0..@plates.size {
    every i in 0..j { @plates[i] != @plates[j] }
  }

// Returns none unless the edges and plates obey the rules above.
pub fn Division.of(edges: [Size], plates: [Size]) -> Division? {
  is_valid = plates.size >= 2
    and edges.size == plates.size + 1
    and edges[0] == 0
    and every j in 0..edges.size {
      every i in 0..j { edges[i] < edges[j] }
    }
    and plates.all(piece => piece < plates.size)
    and every j in 0..plates.size {
      every i in 0..j { plates[i] != plates[j] }
    }

  if is_valid { Division { edges, plates } } else { none }
}

// Whether this is the even division, which depends on nothing but how many slices and guests it
// has.
pub spec fn Division.is_even(self) -> Bool {
  every guest, piece in @plates {
    piece == guest and @edges[piece] == piece * @slices() / @guests()
  }
}

// Cuts pieces of nearly equal length, and hands them out in order.
pub fn Division.even(slices: Size, guests: Size) -> Division {
  require 2 <= guests <= slices

  edges = List.filled_by(guests + 1, edge => Size(edge * slices / guests))
  Division.of(edges, List.filled_by(guests, guest => Size(guest)))
    else panic("there's at least a slice for each guest")
}

pub fn Division.guests(self) -> Size { @plates.size }

pub fn Division.slices(self) -> Size { @edges[@plates.size] }

pub fn Division.has_no_slivers(self, smallest: Smallest) -> Bool {
  // The bakery and the claims both rely on this, so it's said again in other words.
  claim result == every j in 0..@edges.size {
    every i in 0..j { @edges[i] + smallest <= @edges[j] }
  }

  every piece in 0..@guests() { @edges[piece + 1] - @edges[piece] >= smallest }
}

pub fn Division.holder(self, piece: Size) -> Size {
  require piece < @guests()
  claim never panics
  claim result < @guests() and @plates[result] == piece

  proof pigeonhole_in_range(@plates, held => held, 0, @guests())
  @plates.find(piece) else panic("every piece is on a plate")
}

// A cut stops `smallest` slices short of the next edge.
fn Division.can_slide(self, cut: Size, direction: Direction, smallest: Smallest) -> Bool {
  require 1 <= cut < @guests()

  @edges[cut - 1] + smallest <= @edges[cut] + direction.step <= @edges[cut + 1] - smallest
}

// Whether this is `before` with one cut a slice further that way, unless that would leave a sliver.
pub spec fn Division.is_slid(
  self,
  before: Division,
  cut: Int,
  direction: Direction,
  smallest: Smallest,
) -> Bool {
  if not 1 <= cut < before.guests() { return false }
  wanted = before.edges[cut] + if direction is :left { -1 } else { 1 }
  is_blocked = any edge, at in before.edges { edge != cut and -smallest < at - wanted < smallest }

  @plates == before.plates and every edge, at in before.edges {
    @edges[edge] == if edge == cut and not is_blocked { wanted } else { at }
  }
}

// Whether this is `before` with the guest holding the piece, and its holder holding the guest's.
pub spec fn Division.is_handed(self, before: Division, piece: Size, guest: Size) -> Bool {
  @edges == before.edges and guest < before.guests() and every other, had in before.plates {
    @plates[other]
      == if other == guest { piece } else if had == piece { before.plates[guest] } else { had }
  }
}

// Moves one cut by a slice, if there's room. A cut has the number of the piece on its right.
pub fn Division.slide(edit self, cut: Size, direction: Direction, smallest: Smallest) {
  require 1 <= cut < @guests()
  claim @is_slid(old self, cut, direction, smallest)

  if @can_slide(cut, direction, smallest) { @edges[cut] += direction.step }
}

// Gives the piece to the guest. Whoever had it gets the guest's old one.
pub fn Division.hand(edit self, piece: Size, guest: Size) {
  require piece < @guests(), guest < @guests()
  claim @is_handed(old self, piece, guest)

  holder = @holder(piece)
  @plates.swap(holder, guest)
}
