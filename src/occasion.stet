// The parties in the order that they're played, and how hard each one is.

// Every guest loves one of the cake's toppings, and `likes` and `hates` say how many others they
// feel that way about. `rivals` is how many guests are sure to love the same one. At least
// `answers` different sets of cuts can be served fairly. `par` is a good number of servings.
pub table Occasion | title: Str | guests: Size | slices: Size | toppings: Size | likes: Size
    | hates: Size | rivals: Size | answers: Size | par: Size {
  tea      | "Tea for Two"     | 2 | 10 | 3 | 0 | 1 | 0 | 2  | 4
  lunch    | "Sunday Lunch"    | 3 | 12 | 3 | 0 | 1 | 0 | 8  | 5
  picnic   | "The Picnic"      | 3 | 15 | 4 | 1 | 1 | 2 | 4  | 6
  birthday | "The Birthday"    | 4 | 16 | 4 | 1 | 1 | 0 | 20 | 7
  feast    | "Midwinter Feast" | 4 | 18 | 5 | 1 | 1 | 2 | 10 | 8
  reunion  | "The Reunion"     | 5 | 19 | 5 | 1 | 1 | 0 | 24 | 9
  wedding  | "The Wedding"     | 5 | 19 | 6 | 2 | 2 | 2 | 15 | 12
}

pub const max_stars = 3

pub fn Occasion.stars(self, servings: Size) -> Size {
  claim 1 <= result <= 3
  claim (result == 3) == (servings <= @par) and (result == 1) == (servings > 2 * @par)

  if servings <= @par { max_stars } else if servings <= 2 * @par { 2 } else { 1 }
}

pub fn Occasion.following(self) -> Occasion? { Occasion.all.get(Int(self) + 1) }

expect [1, 4, 5, 8, 9, 99].map(servings => Occasion.tea.stars(servings)) == [3, 3, 2, 2, 1, 1]
