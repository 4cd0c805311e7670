import ./samples { cake_of, divided, family, tastes_of }

// What a guest says when they're handed `own`, and the only other guest gets `theirs`.
fn remark_on(own: Str, theirs: Str, guest: Tastes, notes: Notes = Notes {}) -> Remark {
  pair = Puzzle { cake: cake_of("{own} {theirs}"), guests: [guest, Tastes {}] }
  react(pair, divided([0, cake_of(own).size, pair.cake.size], [0, 1]), 0, notes)
}

fn envious(clue: Clue) -> Remark { Remark { is_envious: true, other: 1, clue } }
fn content(clue: Clue) -> Remark { Remark { is_envious: false, other: 1, clue } }

test "an envious guest says what's better about the other plate" {
  expect remark_on("c", "cc", tastes_of(loves: "c")) == envious(:taste(:cherry, :loves))
  expect remark_on("n", ".", tastes_of(hates: "n")) == envious(:taste(:nut, :hates))
  expect remark_on("cm", "c .", tastes_of(loves: "c")) == envious(:bigger)
}

test "a content guest gives a clue too" {
  expect remark_on("f", ".", tastes_of(likes: "f")) == content(:taste(:frosting, :likes))
  expect remark_on(".", "n", tastes_of(hates: "n")) == content(:taste(:nut, :hates))
  expect remark_on(".", "m", tastes_of()) == content(:taste(:mint, :ignores))
  expect remark_on(". .", ".", tastes_of()) == content(:bigger)
  expect remark_on("c", "c", tastes_of(loves: "c")) == content(:tie)
}

test "a guest says what matters most, unless they've said it before" {
  guest = tastes_of(loves: "x", likes: "f")
  var notes = Notes {}
  expect remark_on(".", "fx", guest, notes) == envious(:taste(:chocolate, :loves))
  notes.feelings[Int(Topping.chocolate)] = :loves
  expect remark_on(".", "fx", guest, notes) == envious(:taste(:frosting, :likes))
  notes.feelings[Int(Topping.frosting)] = :likes
  expect remark_on(".", "fx", guest, notes) == envious(:taste(:chocolate, :loves))
}

test "a taste that counts against the plate that they'd take stays secret" {
  notes = Notes {}.after(:taste(:cherry, :loves))
  guest = tastes_of(loves: "c", hates: "n")
  expect remark_on(".", "cn", guest, notes) == envious(:taste(:cherry, :loves))
}

test "an envious guest names the best plate, and not just a better one" {
  // The cherry lover's own plate is worth 1, and the others 3 and 17.
  expect react(family(), divided([0, 2, 5, 6], [2, 1, 0]), 0, Notes {}).other == 2
  expect react(family(), divided([0, 2, 5, 6], [2, 0, 1]), 0, Notes {}).other == 1
}
