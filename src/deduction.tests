import ./samples { cake_of, divided, tastes_of }

test "a candidate loves one of the cake's toppings, and feels any other way about the rest" {
  expect candidates(cake_of(". n")) == [tastes_of(loves: "n")]
  expect candidates(cake_of("c f m")).size == 3 * 3 * 3
  expect Set.of(candidates(cake_of("cfn xlm"))).size == 6 * 3 * 3 * 3 * 3 * 3
}

test "a tie explains being content, and asking for either of the best plates" {
  (slices, cuts) = (cake_of("c c n"), divided([0, 1, 2, 3], [0, 1, 2]))
  (guest, is_envious, other, is_explained): (Size, Bool, Size, Bool) = each(
    (0, false, 1, true),
    (0, true, 1, false),
    (2, false, 0, false),
    (2, true, 0, true),
    (2, true, 1, true),
  )

  said = Remark { is_envious, other, clue: :bigger }
  expect explains(tastes_of(loves: "c"), slices, cuts, guest, said) == is_explained
}

test "asking for a plate isn't explained by its being second best" {
  (slices, cuts) = (cake_of(". f c"), divided([0, 1, 2, 3], [0, 1, 2]))
  said = Remark { is_envious: true, other: 1, clue: :bigger }
  expect not explains(tastes_of(loves: "c", likes: "f"), slices, cuts, 0, said)
}
