// How a party ends, by a win or by giving up, and the stars and the party that follow.
import ./app { App }
import ./occasion { Occasion }
import ./player { allowed_answers, arrange, arrange_to_win, peek, press }
import ./samples { model_worth }
import ./screen_reader { screen_after }

test "any fair answer can be keyed in, wins, and reveals what each piece is worth to everyone" {
  set_time_limit(120s)
  start = App.new(7, each(Occasion.all))
  secrets = peek(start)
  for answer in allowed_answers(start) {
    var game = copy start
    arrange(edit game, answer)
    expect game.party.division == answer and game.party.outcome is none

    screen = screen_after(edit game, "\r")
    expect screen.contains("No envy, in 1 serving!")
    for guest, eater in secrets.guests {
      expect screen.worths(guest) == List.filled_by(answer.guests(), piece => {
        worth = model_worth(eater, secrets.cake[answer.edges[piece]..answer.edges[piece + 1]])
        if piece == answer.plates[guest] { "[{worth}]" } else { "{worth}" }
      })

      expect not screen.noted_tastes(guest).has("?")
    }

    expect screen_after(edit game, "l2u\r") == screen
  }
}

test "confetti falls after a win, and the knife is put away" {
  var game = App.new(1, :tea)
  arrange_to_win(edit game)
  cutting = press(edit game, "")
  won = press(edit game, "\r")
  expect cutting.contains("┃") and not cutting.contains("·")
  expect won.contains("·") and not won.contains("┃")
}

test "each win leads to the next party, and the stars add up" {
  var game = App.new(2, :tea)
  for at, occasion in Occasion.all {
    opening = press(edit game, "")
    expect opening.contains(occasion.title) and press(edit game, "n") == opening

    arrange_to_win(edit game)
    expect press(edit game, "\r").contains("★★★ No envy")
    expect press(edit game, "n").contains("★ {3 * (at + 1)}")
  }

  expect game.party.occasion == :wedding and game.party.servings() == 0
}

test "a win earns three stars within par, two within twice par, and otherwise one" {
  (servings, stars): (Int, Str) = each((5, "★★★"), (6, "★★☆"), (10, "★★☆"), (11, "★☆☆"))
  var game = App.new(1, :lunch)

  // The opening cuts are never fair, so passing their pieces around can't win.
  for serving in 1..servings { _ = press(edit game, "{serving % 2 + 1}\r") }
  arrange_to_win(edit game)

  won = press(edit game, "\r")
  expect won.contains("{stars} No envy, in {servings} servings!")
  expect won.contains("Servings {servings}  Par 5  ★ {stars.count("★")}")
  expect press(edit game, "ngyn").contains("Servings 0  Par 6  ★ {stars.count("★")}")
}

test "giving up needs a yes, earns nothing, and leads to a new cake for the same party" {
  var game = App.new(1, :lunch)
  opening = press(edit game, "")
  secrets = peek(game)
  expect press(edit game, "y") == opening
  expect press(edit game, "g").contains("Give up")
  expect press(edit game, "\r") == opening
  expect press(edit game, "gy").contains("No stars") and secrets.is_fair(game.party.division)
  expect press(edit game, "n").contains("★ 0")
  expect game.party.occasion == :lunch and peek(game) != secrets
}
