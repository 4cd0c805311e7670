import ./tastes { Feeling }

test "the help gives the points that the game uses" {
  words = page.words().list().join(" ")
  expect words.contains("Each slice of cake is +{tastes.slice_points} to everyone")
  expect words.contains("+{Feeling.loves.points} to a guest who loves it")
  expect words.contains("+{Feeling.likes.points} if they like it")
  expect words.contains(" {Feeling.ignores.points} if they don't care")
  expect words.contains(" {Feeling.hates.points} if they hate it")
}
