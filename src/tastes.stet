// What a piece of cake is worth to one guest.
import ./cake { Slice, Topping, topping_kinds }

// The points are for each single topping on a piece.
pub table Feeling | points: Int {
  loves           | 5
  likes           | 2
  ignores         | 0
  hates           | -3
}

// Everyone enjoys the cake itself equally, so a bare slice is still worth having.
pub const slice_points = 1

pub data Tastes { feelings: [Feeling; topping_kinds] = [:ignores; topping_kinds] }

pub fn Tastes.feeling(self, topping: Topping) -> Feeling { @feelings[Int(topping)] }

// What one kind of topping adds to a piece, or takes away.
pub fn Tastes.points(self, piece: [Slice], topping: Topping) -> Int {
  claim never panics
  claim -9 * piece.size <= result <= 15 * piece.size

  cake.amount(piece, topping) * @feeling(topping).points
}

pub fn Tastes.worth(self, piece: [Slice]) -> Int {
  claim never panics

  piece.size * slice_points + Topping.all.sum(topping => @points(piece, topping))
}
