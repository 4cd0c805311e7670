import ./app { App }
import ./player { press }
import ./tastes { Feeling }

test "the help gives the points that the game uses" {
  words = page.words().list().join(" ")
  expect words.contains("Each slice of cake is +{tastes.slice_points} to everyone")
  expect words.contains("+{Feeling.loves.points} to a guest who loves it")
  expect words.contains("+{Feeling.likes.points} if they like it")
  expect words.contains(" {Feeling.ignores.points} if they don't care")
  expect words.contains(" {Feeling.hates.points} if they hate it")
}

test "the whole help fits the smallest screen, and explains the worksheet and looking back" {
  var game = App.new(1, :tea)
  screen = press(edit game, "?")
  for line in page.lines() { expect screen.contains(line) }
  for word in [" w ", "[ ]", "draft", "content", "envious", "unsure"] {
    expect screen.contains(word)
  }
}
