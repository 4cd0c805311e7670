import ./remark { Clue }

fn envious(clue: Clue) -> Remark { Remark { is_envious: true, other: 1, clue } }
fn content(clue: Clue) -> Remark { Remark { is_envious: false, other: 1, clue } }

test "the words say what the clue does" {
  expect reason(envious(:taste(:cherry, :loves))) == "It has more cherries. I love them!"
  expect reason(envious(:taste(:nut, :hates))) == "It has fewer nuts. I hate them!"
  expect reason(envious(:bigger)) == "It is bigger, and cake is cake!"
  expect reason(content(:taste(:frosting, :likes))) == "Mine has more frosting. I like it."
  expect reason(content(:taste(:chocolate, :loves))) == "Mine has more chocolate. I love it!"
  expect reason(content(:taste(:lemon, :hates))) == "Mine has less lemon. I hate it!"
  expect reason(content(:taste(:mint, :ignores))) == "Mine has less mint. I don't care."
  expect reason(content(:tie)) == "The two are just as good to me."
}

test "a verdict names the other plate's owner" {
  expect verdict(:grandpa, envious(:bigger)) == "Hmph. I'd rather have Mia's."
  expect verdict(:grandpa, content(:bigger)) == "This'll do. No need for Mia's."
  expect verdict(each(Relative.all), each(envious(:bigger), content(:tie))).contains("Mia")
}
