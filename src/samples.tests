// Short ways to write cakes and tastes in tests, and a plain model of what a piece is worth.
import ./cake { Slice, Topping }
import ./division { Division }
import ./puzzle { Puzzle }
import ./tastes { Tastes }

// Each topping goes by its first letter, except that chocolate is x.
fn topping_for(letter: u8) -> Topping {
  Topping.all["cfnxlm".find(letter) else panic("no topping has that letter")]
}

// Each word is a slice, so "cc . n" is two cherries, a bare slice and a nut.
pub fn cake_of(words: Str) -> List<Slice> {
  words.words().map(word => {
    var slice = Slice {}
    for spot, letter in word.bytes {
      if letter != '.' { slice.spots[spot] = topping_for(letter) }
    }

    slice
  })
}

pub fn tastes_of(loves: Str = "", likes: Str = "", hates: Str = "") -> Tastes {
  var guest = Tastes {}
  for letter in loves.bytes { guest.feelings[Int(topping_for(letter))] = :loves }
  for letter in likes.bytes { guest.feelings[Int(topping_for(letter))] = :likes }
  for letter in hates.bytes { guest.feelings[Int(topping_for(letter))] = :hates }
  guest
}

// Eats the piece a bite at a time, without any of the program's own arithmetic.
pub fn model_worth(guest: Tastes, piece: [Slice]) -> Int {
  var total = 0
  for slice in piece {
    total += 1
    for spot in slice.spots {
      topping = spot else continue
      total += match guest.feelings[Int(topping)] {
        :loves => 5
        :likes => 2
        :ignores => 0
        :hates => -3
      }
    }
  }

  total
}

pub fn divided(edges: [Size], plates: [Size]) -> Division {
  Division.of(edges, plates) else panic("that isn't a division")
}

// The slices in each piece, from left to right.
pub fn sizes(division: Division) -> List<Int> {
  List.filled_by(
    division.edges.size - 1,
    piece => division.edges[piece + 1] - division.edges[piece],
  )
}

// One guest loves cherries, another frosting, and Grandpa loves lemon and can't stand nuts.
pub fn family() -> Puzzle {
  Puzzle {
    cake: cake_of("cc c fn fn l ."),
    guests: [tastes_of(loves: "c"), tastes_of(loves: "f"), tastes_of(loves: "l", hates: "n")],
  }
}

// For each guest, whether some piece is worth more to them than their own.
pub fn model_envious(puzzle: Puzzle, division: Division) -> List<Bool> {
  List.filled_by(puzzle.guests.size, guest => {
    worths = List.filled_by(division.edges.size - 1, piece => {
      model_worth(
        puzzle.guests[guest],
        puzzle.cake[division.edges[piece]..division.edges[piece + 1]],
      )
    })

    worths.any(worth => worth > worths[division.plates[guest]])
  })
}
