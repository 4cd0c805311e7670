// Games that share a seed get the same cakes.
import random
import ./app { App }
import ./bakery
import ./cake { Topping }
import ./division { Smallest }
import ./occasion { Occasion }
import ./player { down, left, peek, press, right, win }

// Counts the cherries, frosting, nuts, chocolate, lemon and mint on the whole cake.
fn toppings(game: App) -> List<Int> {
  Topping.all.map(topping => Int(cake.amount(game.party.cake(), topping)))
}

test "Sunday Lunch has the same cakes, however I reach it" {
  var direct = App.new(11, :lunch), game = App.new(11, :tea)
  _ = press(edit game, each("", "gyn{right}") + "{right}{right}\rn")
  expect game.party.occasion == :lunch and toppings(direct) == [0, 0, 7, 7, 5, 0]
  expect toppings(game) == toppings(direct) and peek(game) == peek(direct)

  _ = press(edit direct, "gyn")
  _ = press(edit game, "gyn")
  expect toppings(game) == [7, 0, 7, 0, 3, 0] and peek(game) == peek(direct)
}

test "the weddings come in the same order, whether I win them or give up" {
  var game = App.new(1, :reunion, smallest: 3)
  keys = "{down}{left}4{down}{left}{left}2{down}{left}{left}5\r"
  expect press(edit game, keys).contains("No envy")

  _ = press(edit game, "n")
  expect toppings(game) == [6, 6, 6, 6, 8, 9]
  expect peek(game) == peek(App.new(1, :wedding, smallest: 3))

  if each(false, true) { win(edit game) } else { _ = press(edit game, "gy") }
  _ = press(edit game, "n")
  expect toppings(game) == [6, 8, 8, 6, 5, 4]
}

// How many cakes the player gives up on before each win.
type GiveUps = Int where 0 <= it <= 2
type Route = List<GiveUps> where 2 <= it.size <= 8

test "a party's cakes are those that the seed bakes for it alone, in order, in any game" (
  seed: u64,
  first: Occasion,
  smallest: Smallest,
  route: Route,
) {
  set_time_limit(120s)
  var game = App.new(seed, first, smallest), generators = Occasion.all.map(_ => random.new(seed))
  for give_ups in route {
    for attempt in 0..=give_ups {
      current = game.party.occasion
      (expected, _) = bakery.bake(current, smallest, edit generators[Int(current)])
      expect peek(game) == expected

      if attempt < give_ups { _ = press(edit game, "\rgy") } else { win(edit game) }
      _ = press(edit game, "n")
    }
  }
}
