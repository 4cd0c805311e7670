test "an even division uses the whole cake" {
  expect Division.even(10, 3).edges == [0, 3, 6, 10]
  expect Division.even(3, 3).edges == [0, 1, 2, 3]
  expect Division.even(10, 3).plates == [0, 1, 2]
}

test "a cut stops a slice short of the end and of its neighbor" {
  var division = Division.even(9, 3)
  for _ in 0..9 { division.slide(1, :left, 1) }
  expect division.edges == [0, 1, 6, 9]
  for _ in 0..9 { division.slide(1, :right, 1) }
  expect division.edges == [0, 5, 6, 9]
}

test "a cut stops short of leaving a sliver, and doesn't push its neighbor" {
  smallest = each(2, 3)
  var division = Division.even(12, 3)
  for _ in 0..12 { division.slide(1, :left, smallest) }
  expect division.edges == [0, smallest, 8, 12]
  for _ in 0..12 { division.slide(1, :right, smallest) }
  expect division.edges == [0, 8 - smallest, 8, 12]
  for _ in 0..12 { division.slide(2, :right, smallest) }
  expect division.edges == [0, 8 - smallest, 12 - smallest, 12]
}

test "handing over a piece swaps two plates" {
  var division = Division.even(9, 3)
  division.hand(0, 2)
  expect division.plates == [2, 1, 0] and division.holder(0) == 2
  division.hand(0, 2)
  expect division.plates == [2, 1, 0]
}

test "an empty piece, a shared piece and leftovers are refused" {
  expect Division.of([0, 2, 4], [1, 0]) is not none
  expect Division.of([0, 4, 4], [1, 0]) is none
  expect Division.of([0, 2, 4], [1, 1]) is none
  expect Division.of([1, 2, 4], [1, 0]) is none
  expect Division.of([0, 1, 2, 4], [1, 0]) is none
}

test "an even division's pieces are within a slice of each other" {
  (slices, guests) = (each(5..20), each(2..6))
  edges = Division.even(slices, guests).edges
  for piece in 0..guests {
    expect slices / guests <= edges[piece + 1] - edges[piece] <= slices.ceil_div(guests)
  }
}
