// How a party ends, by a win or by giving up, and the stars and the party that follow.
import ./app { App }
import ./occasion { Occasion }
import ./player { allowed_answers, arrange, arrange_to_win, down, peek, press, right }
import ./samples { model_worth }
import ./screen_reader { screen_after }

test "the first party in README.md is won as it shows" {
  var game = App.new(11, :tea)
  served = screen_after(edit game, "\r")
  expect served.spoken(0) == "Hmph. I'd rather have Mia's."
  expect served.spoken(1) == "Yay! I don't even want Grandpa's!"
  expect served.contains("It has more frosting.") and served.contains("Mine has more lemon.")

  won = screen_after(edit game, "{right}\r")
  expect won.status() == "★★★ No envy, in 2 servings! Everyone tucks in."
  expect won.worths(0) == ["[15]", "2"] and won.worths(1) == ["7", "[18]"]
}

test "a win offers the next party, and draws a bar under each worth that's above zero" {
  var game = App.new(11, :tea)
  screen = screen_after(edit game, "{right}{right}\r")
  expect screen.status() == "★★★ No envy, in 1 serving! Everyone tucks in."
  expect screen.key_hints() == ["n on to Sunday Lunch", "q quit"]
  expect screen.worths(0) == ["[23]", "-6"] and screen.bars(0) == [6, 0]
  expect screen.worths(1) == ["7", "[18]"] and screen.bars(1) == [3, 6]
}

test "a win at the last party gets a toast, and offers another cake" {
  var game = App.new(1, :wedding, smallest: 3)
  screen = screen_after(edit game, "{right}4{down}{right}{down}{down}5\r")
  expect screen.status() == "★★★ No envy, in 1 serving! The whole family toasts the cake cutter."
  expect screen.key_hints() == ["n another cake", "q quit"]
  expect screen.worths(0) == ["4", "8", "5", "3", "[18]"] and screen.bars(0) == [2, 3, 2, 1, 6]
}

test "any fair answer can be keyed in, wins, and reveals what each piece is worth to everyone" {
  set_time_limit(120s)
  start = App.new(7, each(Occasion.all))
  secrets = peek(start)
  for answer in allowed_answers(start) {
    var game = copy start
    arrange(edit game, answer)
    expect game.party.division == answer and game.party.outcome is none

    screen = screen_after(edit game, "\r")
    expect screen.contains("No envy, in 1 serving!")
    for guest, eater in secrets.guests {
      expect screen.worths(guest) == List.filled_by(answer.guests(), piece => {
        worth = model_worth(eater, secrets.cake[answer.edges[piece]..answer.edges[piece + 1]])
        if piece == answer.plates[guest] { "[{worth}]" } else { "{worth}" }
      })

      expect not screen.noted_tastes(guest).has("?")
    }

    expect screen_after(edit game, "l2u\r") == screen
  }
}

test "confetti falls after a win, and the knife is put away" {
  var game = App.new(1, :tea)
  arrange_to_win(edit game)
  cutting = press(edit game, "")
  won = press(edit game, "\r")
  expect cutting.contains("┃") and not cutting.contains("·")
  expect won.contains("·") and not won.contains("┃")
}

test "each win leads to the next party, and the stars add up" {
  var game = App.new(2, :tea)
  for at, occasion in Occasion.all {
    opening = press(edit game, "")
    expect opening.contains(occasion.title) and press(edit game, "n") == opening

    arrange_to_win(edit game)
    expect press(edit game, "\r").contains("★★★ No envy")
    expect press(edit game, "n").contains("★ {3 * (at + 1)}")
  }

  expect game.party.occasion == :wedding and game.party.servings() == 0
}

test "a win earns three stars within par, two within twice par, and otherwise one" {
  (servings, stars): (Int, Str) = each((5, "★★★"), (6, "★★☆"), (10, "★★☆"), (11, "★☆☆"))
  var game = App.new(1, :lunch)

  // The opening cuts are never fair, so passing their pieces around can't win.
  for serving in 1..servings { _ = press(edit game, "{serving % 2 + 1}\r") }
  arrange_to_win(edit game)

  won = press(edit game, "\r")
  expect won.contains("{stars} No envy, in {servings} servings!")
  expect won.contains("Servings {servings}  Par 5  ★ {stars.count("★")}")
  expect press(edit game, "ngyn").contains("Servings 0  Par 6  ★ {stars.count("★")}")
}

test "g asks about giving up, and y shows an answer and offers another cake" {
  var game = App.new(11, :tea)
  asking = screen_after(edit game, "g")
  expect asking.status() == "Give up on this cake, and see a fair answer?"
  expect asking.key_hints() == ["y give up", "any other key keep cutting"]

  ended = screen_after(edit game, "y")
  expect ended.status() == "Here's one way to leave nobody envious. No stars this time."
  expect ended.key_hints() == ["n another cake", "q quit"]
}

test "giving up needs a yes, earns nothing, and leads to a new cake for the same party" {
  var game = App.new(1, :lunch)
  opening = press(edit game, "")
  secrets = peek(game)
  expect press(edit game, "y") == opening
  expect press(edit game, "g").contains("Give up")
  expect press(edit game, "\r") == opening
  expect press(edit game, "gy").contains("No stars") and secrets.is_fair(game.party.division)
  expect press(edit game, "n").contains("★ 0")
  expect game.party.occasion == :lunch and peek(game) != secrets
}
