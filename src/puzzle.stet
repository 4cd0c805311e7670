// A cake and its guests, and what it means to divide it fairly.
import ./cake { Slice }
import ./division { Division }
import ./tastes { Tastes }

pub data Puzzle { cake: List<Slice>, guests: List<Tastes> }

// The slices on a guest's plate.
pub fn plate(cake: [Slice], division: Division, guest: Size) -> [Slice] {
  require division.slices() == cake.size, guest < division.guests()

  piece = division.plates[guest]
  cake[division.edges[piece]..division.edges[piece + 1]]
}

// Whether the last piece ends where the cake does, and there's a plate for each guest.
pub fn Puzzle.fits(self, division: Division) -> Bool {
  claim result == (division.edges.last() == @cake.size and division.plates.size == @guests.size)

  division.slices() == @cake.size and division.guests() == @guests.size
}

// What the owner's plate is worth by the judge's tastes.
pub fn Puzzle.worth(self, division: Division, judge: Size, owner: Size) -> Int {
  require @fits(division), judge < @guests.size, owner < @guests.size
  spec piece = division.plates[owner]
  claim result
    == @guests[judge].stated_worth(@cake[division.edges[piece]..division.edges[piece + 1]])

  @guests[judge].worth(plate(@cake, division, owner))
}

pub spec fn Puzzle.is_content(self, division: Division, guest: Size) -> Bool {
  @fits(division) and guest < @guests.size and every other in 0..@guests.size {
    @worth(division, guest, other) <= @worth(division, guest, guest)
  }
}

pub spec fn Puzzle.is_envy_free(self, division: Division) -> Bool {
  @fits(division) and every guest in 0..@guests.size { @is_content(division, guest) }
}

// Whether these edges leave someone envious, whoever gets which piece.
pub spec fn Puzzle.needs_other_cuts(self, edges: [Size]) -> Bool {
  every division: Division {
    if division.edges == edges { not @is_envy_free(division) }
  }
}

// Returns whose plate the guest would most like to have, or none if they're content.
pub fn Puzzle.envied(self, division: Division, guest: Size) -> Size? {
  require @fits(division), guest < @guests.size
  claim (result is none) == @is_content(division, guest)
  claim if result is some(rival) {
    rival < @guests.size
      and @worth(division, guest, rival) > @worth(division, guest, guest)
      and every other in 0..@guests.size {
        @worth(division, guest, other) <= @worth(division, guest, rival)
      }
  }

  var best = guest
  for other in 0..@guests.size {
    if @worth(division, guest, other) > @worth(division, guest, best) { best = other }
  }

  if best == guest { none } else { best }
}

pub fn Puzzle.is_fair(self, division: Division) -> Bool {
  claim result == @is_envy_free(division)

  @fits(division) and every guest in 0..@guests.size { @envied(division, guest) is none }
}
