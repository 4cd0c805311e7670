import ./samples { cake_of, model_worth, tastes_of }

expect Topping.all.size == topping_kinds

test "a piece is worth its slices and each topping on them" {
  guest = tastes_of(loves: "c", likes: "f", hates: "n")
  expect guest.worth(cake_of(". . .")) == 3
  expect guest.worth(cake_of("cc fm n")) == 3 + 10 + 2 - 3
}

test "a piece can be worse than nothing" {
  expect tastes_of(hates: "n").worth(cake_of("nnn")) == -8
}

test "worth agrees with the model" (guest: Tastes, piece: List<Slice>) {
  expect guest.worth(piece) == model_worth(guest, piece)
}
