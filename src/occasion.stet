// The parties in the order that they're played, and how hard each one is.

// Every guest loves one of the cake's toppings, and `likes` and `hates` say how many others they
// feel that way about. `rivals` is how many guests are sure to love the same one. At least
// `answers` different sets of cuts can be served fairly.
pub table Occasion | title: Str | guests: Size | slices: Size | toppings: Size | likes: Size
    | hates: Size | rivals: Size | answers: Size {
  tea      | "Tea for Two"     | 2 | 10 | 3 | 0 | 1 | 0 | 2
  lunch    | "Sunday Lunch"    | 3 | 12 | 3 | 0 | 1 | 0 | 8
  picnic   | "The Picnic"      | 3 | 15 | 4 | 1 | 1 | 2 | 4
  birthday | "The Birthday"    | 4 | 16 | 4 | 1 | 1 | 0 | 20
  feast    | "Midwinter Feast" | 4 | 18 | 5 | 1 | 1 | 2 | 10
  reunion  | "The Reunion"     | 5 | 19 | 5 | 1 | 1 | 0 | 40
  wedding  | "The Wedding"     | 5 | 19 | 6 | 2 | 2 | 2 | 15
}
