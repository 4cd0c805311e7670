// What each key stands for.
import ./occasion { Occasion }
import ./player { allowed_answers, down, left, press, right, up }
import ./samples { divided }

test "the arrows choose a piece and slide its cut, and a digit hands it over" {
  var game = App.new(1, :lunch)
  _ = press(edit game, "{left}{down}{right}{right}3")
  expect game.party.division.edges == [0, 3, 10, 12] and game.party.division.plates == [0, 2, 1]

  // The selection wraps around to the last piece, and there's no fourth guest.
  _ = press(edit game, "{up}{up}{left}4")
  expect game.selected == 2
  expect game.party.division.edges == [0, 3, 9, 12] and game.party.division.plates == [0, 2, 1]
}

test "each key in the README makes its move" {
  (keys, action): (Str, Action) = each(
    (left, :slide(:left)),
    ("h", :slide(:left)),
    (right, :slide(:right)),
    ("l", :slide(:right)),
    (up, :select(:left)),
    ("k", :select(:left)),
    (down, :select(:right)),
    ("j", :select(:right)),
    ("\t", :select(:right)),
    ("1", :hand(0)),
    ("2", :hand(1)),
    ("3", :hand(2)),
    ("4", :hand(3)),
    ("5", :hand(4)),
    ("\r", :serve),
    (" ", :serve),
    ("[", :look(:left)),
    ("]", :look(:right)),
    ("w", :toggle_worksheet),
    ("u", :undo),
    ("g", :ask_to_give_up),
    ("q", :quit),
    ("?", :help),
  )

  var typed = App.new(1, :reunion)
  _ = press(edit typed, "\rl\rl\r[jl")
  var acted = copy typed
  acted.act(action)
  expect press(edit typed, keys) == press(edit acted, "")
  expect typed.selected == acted.selected and typed.party.division == acted.party.division
}

// The proofs of these two only cover the calls that return.
test "the keys that are proved to reach any cuts do so without a panic" {
  // From one to the next, the cuts go left, right or both ways, and stand in each other's way.
  layouts: List<Division> = [
    divided([0, 2, 4, 6, 8, 19], [0, 1, 2, 3, 4]),
    divided([0, 11, 13, 15, 17, 19], [4, 3, 2, 1, 0]),
    divided([0, 2, 4, 15, 17, 19], [1, 2, 3, 4, 0]),
    divided([0, 6, 8, 10, 12, 19], [0, 2, 1, 4, 3]),
  ]

  var game = App.new(1, :wedding, smallest: 2)
  for target in layouts + layouts.reversed() {
    key_in(edit game, target)
    expect game.party.division == target
  }
}

test "the keys that are proved to win do so without a panic" {
  var game = App.new(4, each(Occasion.all), each(1..=3))
  _ = press(edit game, each("", "llljlll2k?", "\rkhhhhg"))
  key_in_and_win(edit game, allowed_answers(game)[0])
  expect game.party.outcome == :won
}
