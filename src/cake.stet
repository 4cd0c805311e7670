// A cake is a row of thin slices. The knife can go between any two, so a piece is a run of slices.

pub type Topping = cherry | frosting | nut | chocolate | lemon | mint

pub const topping_kinds = 6
pub const spots_per_slice = 3

// The spots run from the back of the cake to the front, and each has room for one topping.
pub data Slice { spots: [Topping?; spots_per_slice] = [none; spots_per_slice] }

pub fn Slice.amount(self, topping: Topping) -> Int {
  claim 0 <= result <= spots_per_slice
  claim result == @spots.count_of(some(topping))

  @spots.count(spot => spot == topping)
}

// Counts one kind of topping on a piece.
pub fn amount(piece: [Slice], topping: Topping) -> Int {
  claim never panics
  claim 0 <= result <= piece.size * spots_per_slice
  claim result == piece.sum(slice => slice.spots.count_of(some(topping)))

  piece.sum(slice => slice.amount(topping))
}
