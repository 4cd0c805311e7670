// What a piece of cake is worth to one guest.
import ./cake { Slice, Topping, topping_kinds }

// The points are for each single topping on a piece.
pub table Feeling | points: Int {
  loves           | 5
  likes           | 2
  ignores         | 0
  hates           | -3
}

// Everyone enjoys the cake itself equally, so a bare slice is still worth having.
pub const slice_points = 1

pub data Tastes { feelings: [Feeling; topping_kinds] = [:ignores; topping_kinds] }

pub fn Tastes.feeling(self, topping: Topping) -> Feeling { @feelings[Int(topping)] }

pub fn Tastes.with_feeling(self, topping: Topping, feeling: Feeling) -> Tastes {
  var changed = copy self
  changed.feelings[Int(topping)] = feeling
  changed
}

// What one kind of topping adds to a piece, or takes away.
pub fn Tastes.points(self, piece: [Slice], topping: Topping) -> Int {
  claim never panics
  claim -9 * piece.size <= result <= 15 * piece.size

  cake.amount(piece, topping) * @feeling(topping).points
}

// A piece's worth as the help page tells it, a slice at a time. It shares no sum and no number with
// the code, so that one slip can't change both.
pub spec fn Tastes.stated_worth(self, piece: [Slice]) -> Int {
  piece.sum(slice => 1 + slice.spots.sum(spot => @stated_points(spot)))
}

pub spec fn Tastes.stated_points(self, spot: Topping?) -> Int {
  topping = spot else return 0
  match @feelings[Int(topping)] {
    :loves => 5
    :likes => 2
    :ignores => 0
    :hates => -3
  }
}

pub fn Tastes.worth(self, piece: [Slice]) -> Int {
  claim never panics
  claim result == @stated_worth(piece) by { adds_up_by_topping(self, piece) }

  piece.size * slice_points + Topping.all.sum(topping => @points(piece, topping))
}

// Going through a piece a topping at a time gives the same total as a slice at a time.
proof fn adds_up_by_topping(guest: Tastes, piece: [Slice]) {
  claim guest.stated_worth(piece)
    == piece.size + Topping.all.sum(topping => {
      piece.sum(slice => slice.spots.count_of(some(topping))) * guest.stated_points(topping)
    })

  if piece.size > 0 {
    adds_up_by_topping(guest, piece[..piece.size - 1])
    slice_adds_up(guest, piece[piece.size - 1].spots)
  }
}

proof fn slice_adds_up(guest: Tastes, spots: [Topping?]) {
  claim spots.sum(spot => guest.stated_points(spot))
    == Topping.all.sum(topping => spots.count_of(some(topping)) * guest.stated_points(topping))

  if spots.size > 0 { slice_adds_up(guest, spots[..spots.size - 1]) }
}
