import ./cake { Slice }
import ./samples { cake_of, divided, tastes_of }
import ./tastes { Tastes }

test "two guests can't share one cherry" {
  guests: List<Tastes> = [tastes_of(loves: "c"), tastes_of(loves: "c")]
  expect fair_answers(Puzzle { cake: cake_of(". c ."), guests }).is_empty()
}

test "it finds exactly the cuts that can be served fairly" (cake: [Slice; 6], guests: [Tastes; 3]) {
  trio = Puzzle { cake: cake[..], guests: guests[..] }
  answers = fair_answers(trio)
  expect answers.all(answer => trio.is_fair(answer))

  orders: List<List<Size>> = [[0, 1, 2], [0, 2, 1], [1, 0, 2], [1, 2, 0], [2, 0, 1], [2, 1, 0]]
  for second in 2..6 {
    for first in 1..second {
      edges: List<Size> = [0, first, second, 6]
      can_be_fair = orders.any(plates => trio.is_fair(divided(edges, plates)))
      expect answers.count(answer => answer.edges == edges) == if can_be_fair { 1 } else { 0 }
    }
  }
}
