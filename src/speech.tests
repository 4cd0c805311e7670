import ./remark { Clue }

fn envious(clue: Clue) -> Remark { Remark { is_envious: true, other: 1, clue } }
fn content(clue: Clue) -> Remark { Remark { is_envious: false, other: 1, clue } }

test "the words say what the clue does" {
  expect reason(envious(:taste(:cherry, :loves))) == "It has more cherries. I love them!"
  expect reason(envious(:taste(:nut, :hates))) == "It has fewer nuts. I hate them!"
  expect reason(envious(:bigger)) == "It is bigger, and cake is cake!"
  expect reason(content(:taste(:frosting, :likes))) == "Mine has more frosting. I like it."
  expect reason(content(:taste(:chocolate, :loves))) == "Mine has more chocolate. I love it!"
  expect reason(content(:taste(:lemon, :hates))) == "Mine has less lemon. I hate it!"
  expect reason(content(:taste(:mint, :ignores))) == "Mine has less mint. I don't care."
  expect reason(content(:tie)) == "The two are just as good to me."
}

test "complaints and thanks name the other plate's owner" {
  expect complaint_or_thanks(:grandpa, envious(:bigger)) == "Hmph. I'd rather have Mia's."
  expect complaint_or_thanks(:grandpa, content(:bigger)) == "This'll do. No need for Mia's."
  expect complaint_or_thanks(each(Relative.all), each(envious(:bigger), content(:tie)))
    .contains("Mia")
}

test "everyone complains when they're envious, and gives thanks when they aren't" {
  (other, name): (Size, Str) =
    each((0, "Grandpa"), (1, "Mia"), (2, "Nana"), (3, "Theo"), (4, "Auntie"))
  complaints = Relative.all.map(speaker => complaint_or_thanks(speaker, Remark {
    is_envious: true,
    other,
    clue: :bigger,
  }))

  expect complaints == [
    "Hmph. I'd rather have {name}'s.",
    "No fair! I want {name}'s!",
    "Not to fuss, but I'd prefer {name}'s.",
    "Psst, {name}. I want yours. Swap?",
    "Darling, I simply must have {name}'s.",
  ]

  praise = Relative.all.map(speaker => complaint_or_thanks(speaker, Remark {
    is_envious: false,
    other,
    clue: :bigger,
  }))

  expect praise == [
    "This'll do. No need for {name}'s.",
    "Yay! I don't even want {name}'s!",
    "Lovely, dear. I don't envy {name}.",
    "Sweet. You can keep yours, {name}.",
    "Divine! I shan't swap with {name}.",
  ]
}

test "every clue names the right plate, topping and feeling" {
  (is_envious, plate): (Bool, Str) = each((true, "It"), (false, "Mine"))
  (topping, name, less, them): (Topping, Str, Str, Str) = each(
    (:cherry, "cherries", "fewer", "them"),
    (:frosting, "frosting", "less", "it"),
    (:nut, "nuts", "fewer", "them"),
    (:chocolate, "chocolate", "less", "it"),
    (:lemon, "lemon", "less", "it"),
    (:mint, "mint", "less", "it"),
  )

  clues: List<Clue> = [
    :taste(topping, :loves),
    :taste(topping, :likes),
    :taste(topping, :ignores),
    :taste(topping, :hates),
    :bigger,
  ]
  expect clues.map(clue => reason(Remark { is_envious, other: 1, clue })) == [
    "{plate} has more {name}. I love {them}!",
    "{plate} has more {name}. I like {them}.",
    "{plate} has {less} {name}. I don't care.",
    "{plate} has {less} {name}. I hate {them}!",
    "{plate} is bigger, and cake is cake!",
  ]
}
