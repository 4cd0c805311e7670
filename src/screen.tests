// Reads the screen as a player would, all through long parties, and checks that what it shows and
// says is true. It uses none of the drawing code's names, symbols or sums.
import random
import ./app { App }
import ./division { Division }
import ./occasion { Occasion }
import ./party { Party }
import ./player { peek, press }
import ./puzzle { Puzzle }
import ./samples { cake_of, tastes_of }
import ./screen_reader { Dish, Screen, names, screen_after, symbols }
import ./solver
import ./tastes { Tastes }
import ./worksheet_model { model_entry }

const nouns: List<Text> = ["cherries", "frosting", "nuts", "chocolate", "lemon", "mint"]

fn check_picture(screen: Screen, secrets: Puzzle, cuts: Division) {
  dishes = screen.dishes()
  expect dishes.size == cuts.plates.size
  for guest, piece in cuts.plates {
    slices = secrets.cake[cuts.edges[piece]..cuts.edges[piece + 1]]
    expect dishes[piece].number == guest + 1 and dishes[piece].slices == slices.size
    expect dishes[piece].toppings == List.filled_by(symbols.size, kind => {
      slices.sum(slice => slice.spots.count(spot => spot is some(it) and Int(it) == kind))
    })
  }

  // The guests sit in the order of their dishes.
  expect dishes.map(dish => screen.seat(dish.number - 1)).is_sorted()
}

fn check_knife(screen: Screen, selected: Int) {
  dishes = screen.dishes()
  expect dishes.filter(dish => dish.is_chosen) == [dishes[selected]]

  beside = if selected == dishes.size - 1 {
    dishes[selected].left - 1
  } else {
    dishes[selected].right + 1
  }

  expect screen.column_of(screen.row_of("┃"), "┃") == beside
  expect screen.column_of(screen.row_of("◄"), "█") == beside
}

// The notebook counts what's drawn on each guest's dish, and the legend names its symbols.
fn check_counts(screen: Screen, guests: Int) {
  legend = screen.lines[screen.row_of("░░░ cake")]
  for guest in 0..guests {
    (dish, row) = (screen.dish_of(guest), screen.guest_row(guest))
    expect screen.noted(row, "░") == "+1" and screen.noted(row + 1, "░") == "×{dish.slices}"
    for kind, count in dish.toppings {
      if screen.noted(row + 1, symbols[kind]) is some(cell) {
        expect cell == if count == 0 { "" } else { "×{count}" }
        expect legend.contains("{symbols[kind]}  {nouns[kind]}")
      } else {
        expect count == 0
      }
    }
  }
}

test "the picture and the notebook's counts show the cake as it stands" {
  set_time_limit(120s)
  occasion = each(Occasion.all)
  size = each((80, 24), (97, 30), (130, 50))
  var rng = random.new(size.0), game = App.new(u64(size.1), occasion)
  secrets = peek(game)
  for _ in 0..20 {
    screen = screen_after(edit game, some_moves(edit rng), size)
    check_picture(screen, secrets, game.party.division)
    check_knife(screen, game.selected)
    check_counts(screen, occasion.guests)
  }
}

test "the toppings drawn on a piece are the ones that count, at any width" {
  var game = App.new(3, :wedding)
  screen = screen_after(edit game, "hjl3", (each(80, 81, 97, 200), 24))
  check_picture(screen, peek(game), game.party.division)
  expect screen.dishes().size == 5 and screen.row_of("╯") == 7

  // They're all on the cake's top, and none is above it or on its side.
  for row in [0, 1, 5, 6] {
    expect not symbols.any(symbol => screen.lines[row].contains(symbol))
  }
}

fn some_moves(edit rng: random.Rng) -> Text {
  keys = "h hh hhhhhhh l ll lllllll j j k 1 2 3 4 5".split(' ').list()
  List.filled_by(4, _ => keys[rng.below(keys.size)]).join("")
}

// These go in the order of `Feeling`.
const points = [5, 2, 0, -3]
const noted_points: List<Text> = ["+5", "+2", "0", "-3"]
const feelings: List<Text> = ["I love", "I like", "I don't care", "I hate"]

fn worth_to(eater: Tastes, dish: Dish) -> Int {
  var total = dish.slices
  for kind, count in dish.toppings { total += count * points[Int(eater.feelings[kind])] }
  total
}

// Checks a guest's words and face against the picture. Returns the topping that they named, if any.
fn check_remark(screen: Screen, guest: Int, eater: Tastes) -> Int? {
  row = screen.guest_row(guest)
  left = screen.column_of(row, names[guest]) else panic("that row has their name")
  spoken = screen.text(row, left + names[guest].size, left + 48)
  clue = screen.text(row + 1, left + 8, left + 48)
  other = names.find_where(name => spoken.contains(name)) else panic("they named nobody")
  (own, theirs) = (screen.dish_of(guest), screen.dish_of(other))

  best = screen.dishes().map(dish => worth_to(eater, dish)).max()
  is_envious = worth_to(eater, own) != best
  (taken, passed) = if is_envious { (theirs, own) } else { (own, theirs) }
  expect other != guest and worth_to(eater, taken) == best
  expect screen.text(row + 1, 0, left + 8) == if is_envious { "✗ envious" } else { "✓ content" }

  complaints = ["rather have", "I want", "I'd prefer", "must have"]
  expect complaints.any(words => spoken.contains(words)) == is_envious
  expect screen.face(guest)
    == if not is_envious { "(^u^)" } else if theirs.left < own.left { "(<_<)" } else { "(>_>)" }

  if clue == "The two are just as good to me." {
    expect worth_to(eater, own) == worth_to(eater, theirs)
    return none
  }

  expect clue.starts_with(if is_envious { "It " } else { "Mine " })
  kind = nouns.find_where(noun => clue.contains(noun)) else {
    expect clue.contains("is bigger") and taken.slices > passed.slices
    return none
  }

  expect clue.contains(feelings[Int(eater.feelings[kind])])
  expect (taken.toppings[kind] - passed.toppings[kind]).sign()
    == if clue.contains("more") { 1 } else { -1 }
  kind
}

// The notebook has the tastes that `is_known` says, by guest and topping, and no others.
fn check_tastes(screen: Screen, secrets: Puzzle, is_known: fn(Int, Int) -> Bool) {
  for guest, eater in secrets.guests {
    for kind, feeling in eater.feelings {
      cell = screen.noted(screen.guest_row(guest), symbols[kind]) else continue
      expect cell == if is_known(guest, kind) { noted_points[Int(feeling)] } else { "?" }
    }
  }
}

// Each piece's column has its holder's name, and what it's worth to each guest.
fn check_reveal(screen: Screen, secrets: Puzzle) {
  heading = screen.guest_row(0) - 1
  for dish in screen.dishes() {
    column = screen.column_of(heading, names[dish.number - 1]) else panic("a piece has no column")
    for guest, eater in secrets.guests {
      worth = worth_to(eater, dish)
      expect worth <= worth_to(eater, screen.dish_of(guest))
      expect screen.text(screen.guest_row(guest), column, column + 8)
        == if dish.number == guest + 1 { "[{worth}]" } else { "{worth}" }
    }
  }
}

test "words and faces are true, and the notebook has just what was said until the party is over" {
  set_time_limit(120s)
  occasion = each(Occasion.all)
  size = each((80, 24), (110, 40))
  var rng = random.new(size.0), game = App.new(u64(size.1), occasion), heard = Set<(Int, Int)>()
  secrets = peek(game)
  while game.party.servings() <= 2 * occasion.par {
    moved = screen_after(edit game, some_moves(edit rng), size)
    check_tastes(moved, secrets, (guest, kind) => heard.has((guest, kind)))

    // This party is meant to be long, so it doesn't serve a fair answer.
    if secrets.is_fair(game.party.division) { continue }
    served = screen_after(edit game, "\r", size)
    for guest, eater in secrets.guests {
      if check_remark(served, guest, eater) is some(kind) { heard.add((guest, kind)) }
    }

    check_tastes(served, secrets, (guest, kind) => heard.has((guest, kind)))
    status = served.lines[served.row_of("another plate.")].trim()
    expect status.starts_with("{served.lines.count(line => line.contains("✗"))} guest")
    expect status.contains("give up") == (game.party.servings() > occasion.par)
  }

  ended = screen_after(edit game, "gy", size)
  check_picture(ended, secrets, game.party.division)
  check_counts(ended, occasion.guests)
  check_tastes(ended, secrets, (_, _) => true)
  check_reveal(ended, secrets)
}

test "each earlier serving is laid out with the words and faces that it had" {
  set_time_limit(120s)
  occasion = each(Occasion.all)
  size = (80, 24)
  var rng = random.new(1), game = App.new(2, occasion), served = List<(Division, Screen)>()
  secrets = peek(game)
  while served.size < 5 {
    _ = press(edit game, some_moves(edit rng))
    if secrets.is_fair(game.party.division) or game.party.matches_latest_serving() { continue }
    screen = screen_after(edit game, "\r", size)
    served.push((game.party.division, screen))
  }

  (notebook, selected) = (game.party.notebook, game.selected)
  for (key, number) in [('[', 4), ('[', 3), ('[', 2), ('[', 1), (']', 2), (']', 3), ('u', 5)] {
    (cuts, first_seen) = served[number - 1]
    screen = screen_after(edit game, "{key}", size)
    expect screen.row_of("Serving {number} of 5") == screen.guest_row(0) - 1
    check_picture(screen, secrets, cuts)
    check_knife(screen, selected)
    check_counts(screen, occasion.guests)
    check_tastes(screen, secrets, (guest, kind) => notebook[guest].feelings[kind] is not none)
    for guest, eater in secrets.guests {
      _ = check_remark(screen, guest, eater)
      row = screen.guest_row(guest)
      for line in row..=row + 1 {
        expect screen.text(line, 0, 51) == first_seen.text(line, 0, 51)
      }
    }
  }
}

// Each range is whole, apart from the next, and under the name of the guest who holds that piece.
fn check_worksheet(screen: Screen, current: Party) {
  (dishes, heading) = (screen.dishes(), screen.guest_row(0) - 1)
  for guest in 0..dishes.size {
    (entry, row) = (model_entry(current, guest), screen.guest_row(guest))
    expect screen.lines[row].contains("by the sums: {entry.verdict.name} ")

    cells = screen.lines[row + 1].words().list()
    for piece, dish in dishes {
      (least, most) = (entry.ranges[piece].least, entry.ranges[piece].most)
      range = if least == most { "{least}" } else { "{least}..{most}" }
      expect cells[piece] == if dish.number == guest + 1 { "[{range}]" } else { range }

      holder = names[dish.number - 1]
      column = screen.column_of(heading, holder) else panic("a piece has no column")
      below = screen.text(row + 1, column, column + holder.size)
      expect not below.is_empty() and cells[piece].contains(below)
    }
  }

  check_counts(screen, dishes.size)
}

test "the worksheet can be read beside the cake and the whole notebook, all through a party" {
  set_time_limit(120s)
  occasion = each(Occasion.all)
  size = each((80, 24), (110, 40))
  var rng = random.new(size.0), game = App.new(u64(size.1), occasion)
  secrets = peek(game)
  for round in 0..8 {
    screen = screen_after(edit game, "w" + "[".repeat(round % 3) + some_moves(edit rng), size)
    check_worksheet(screen, game.party)
    check_picture(screen, secrets, game.party.division)
    notebook = game.party.notebook
    check_tastes(screen, secrets, (guest, kind) => notebook[guest].feelings[kind] is not none)
    _ = press(edit game, if secrets.is_fair(game.party.division) { "w" } else { "\r" })
  }
}

test "the widest ranges fit 80 by 24, on a wedding cake with a topping in every spot" {
  set_time_limit(120s)
  secrets = Puzzle {
    cake: cake_of("ccc ccc ccc cff fff fff ffn nnn nnn nnn xxx xxx xxx xll lll lll llm mmm mmm"),
    guests: "c f n x l".words().map(loves => tastes_of(loves)),
  }

  opening = Party.of(:wedding, 1, secrets, solver.fair_answers(secrets)[0])
  var game = App.of(opening, 0, random.new(0))

  // This leaves 15 slices in the last piece. Then they pass through each of the others.
  _ = press(edit game, "w" + ("h".repeat(19) + "j").repeat(4))
  for keys in "k lllllll lllllll ".repeat(4).words() {
    screen = screen_after(edit game, keys, (80, 24))
    check_worksheet(screen, game.party)
  }

  expect game.party.division.edges == [0, 15, 16, 17, 18, 19]
  expect press(edit game, "").contains("[-120..135] ")
}
