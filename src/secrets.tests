// The screen gives away no taste that a guest hasn't.
import random
import ./app { App }
import ./cake { Topping }
import ./party { Party }
import ./player { frame_after, peek }
import ./screen_reader { screen_after }
import ./solver
import ./tastes { Feeling, Tastes }

test "the notebook shows what a clue gave away, and no other taste" {
  var game = App.new(u64(each(0..10)), :wedding)
  before = screen_after(edit game, "")
  after = screen_after(edit game, "\r")
  serving = game.party.last_serving() else panic("it was just served")
  for guest, said in serving.remarks {
    var expected: List<Text> = ["+1", "?", "?", "?", "?", "?", "?"]
    expect before.noted_tastes(guest) == expected
    if said.clue is :taste(topping, feeling) {
      expected[Int(topping) + 1] = ["+5", "+2", "0", "-3"][Int(feeling)]
    }

    expect after.noted_tastes(guest) == expected
  }
}

// Changes one taste. If that adds or removes a love, another changes too, to leave just one.
fn altered(eater: Tastes, menu: [Topping], at: Size) -> Tastes {
  was = eater.feeling(menu[at])
  feeling = Feeling.all[(Int(was) + 1) % Feeling.all.size]
  var twin = eater.with_feeling(menu[at], feeling)
  if was is :loves { twin = twin.with_feeling(menu[(at + 1) % menu.size], :loves) }
  for topping in menu {
    if feeling is :loves and eater.feeling(topping) is :loves {
      twin = twin.with_feeling(topping, :likes)
    }
  }

  twin
}

// Games that are like this one but for one guest's tastes, the answer and the cakes to come.
fn twins(game: App) -> List<App> {
  secrets = peek(game)
  var games = List<App>()
  for guest, eater in secrets.guests {
    for at in 0..game.party.menu().size {
      var twin = copy secrets
      twin.guests[guest] = altered(eater, game.party.menu(), at)
      answer = solver.fair_answers(twin).last() else continue
      games.push(App.of(Party.of(game.party.occasion, 1, twin, answer), 0, random.new(0)))
    }
  }

  games
}

test "other tastes make no difference to any cell or color, until a guest says something else" {
  set_time_limit(120s)
  var game = App.new(u64(each(0..2)), :feast), others = twins(game)

  // Going back and forth draws out few clues, so some secrets outlast twice the par.
  keys = "x w w j 3 ? x g x \r q x h u k l l l u w 1 u" + " l\r h\r".repeat(8) + " [ w [ ]"
  for key in keys.split(' ') {
    seen = frame_after(edit game, key).runs()
    var still_alike = List<App>()
    for edit other in others {
      frame = frame_after(edit other, key)
      if other.party.last_serving() != game.party.last_serving() { continue }
      expect frame.runs() == seen
      still_alike.push(other)
    }

    others = still_alike
  }

  expect game.party.outcome is none and game.party.servings() == 17 and not others.is_empty()
}
