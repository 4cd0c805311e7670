// Reads the screen as a player would, all through long parties, and checks that what it shows and
// says is true. It uses none of the drawing code's names, symbols or sums.
import random
import ./app { App }
import ./division { Division }
import ./occasion { Occasion }
import ./player { peek, press }
import ./puzzle { Puzzle }

const names: List<Text> = ["Grandpa", "Mia", "Nana", "Theo", "Auntie"]
const symbols: List<Text> = ["●", "≈", "◆", "■", "▲", "♣"]
const nouns: List<Text> = ["cherries", "frosting", "nuts", "chocolate", "lemon", "mint"]

type Screen { lines: List<Text> }

fn Screen.row_of(self, text: Str) -> Int {
  @lines.find_where(line => line.contains(text)) else panic("{text} isn't on the screen")
}

fn Screen.column_of(self, row: Int, text: Str) -> Int? {
  (before, after) = @lines[row].cut_text(text)
  if after is none { none } else { before.char_count() }
}

// What's in some cells of a row, without the spaces around it.
fn Screen.text(self, row: Int, from: Int, to: Int) -> Text {
  var text = ""
  for column, char in @lines[row].char_list() {
    if from <= column < to { text.push_char(char) }
  }

  text.trim()
}

// A piece as it's drawn. `toppings` has a count for each of the symbols.
data Dish { left: Int, right: Int, number: Int, is_chosen: Bool, slices: Int, toppings: List<Int> }

fn Screen.dishes(self) -> List<Dish> {
  row = @row_of("╯")
  var dishes = List<Dish>(), left = 0
  for right, char in @lines[row].char_list() {
    if char is '╰' | '╚' { left = right }
    if char is not '╯' | '╝' { continue }

    above = List.filled_by(row, line => @text(line, left, right + 1))
    digits = @text(row, left, right + 1).bytes.filter(byte => byte.is_digit())
    dishes.push(Dish {
      left,
      right,
      number: digits.to_int() else panic("a dish has no number"),
      is_chosen: char is '╝',
      slices: above[@row_of("░")].count("┊") + 1,
      toppings: symbols.map(symbol => above.sum(line => line.count(symbol))),
    })
  }

  dishes
}

fn Screen.dish_of(self, guest: Int) -> Dish {
  @dishes().first_where(dish => dish.number == guest + 1) else panic("a guest has no dish")
}

// The row with the guests' names, under the dishes.
fn Screen.seat_row(self) -> Int { @row_of("Grandpa") }

fn Screen.seat(self, guest: Int) -> Int {
  @column_of(@seat_row(), names[guest]) else panic("a guest has no seat")
}

fn Screen.face(self, guest: Int) -> Text {
  middle = @seat(guest) + names[guest].size / 2
  @text(@seat_row() - 1, middle - 2, middle + 3)
}

// The first of a guest's two rows at the bottom.
fn Screen.guest_row(self, guest: Int) -> Int { @row_of("{guest + 1} {names[guest]}") }

// The notebook's cell in this row, under a symbol. It's none if the symbol has no column.
fn Screen.noted(self, row: Int, symbol: Str) -> Text? {
  column = try @column_of(@guest_row(0) - 1, symbol)
  @text(row, column - 1, column + 3)
}

fn check_picture(screen: Screen, secrets: Puzzle, cuts: Division) {
  dishes = screen.dishes()
  expect dishes.size == cuts.plates.size
  for guest, piece in cuts.plates {
    slices = secrets.cake[cuts.edges[piece]..cuts.edges[piece + 1]]
    expect dishes[piece].number == guest + 1 and dishes[piece].slices == slices.size
    expect dishes[piece].toppings == List.filled_by(symbols.size, kind => {
      slices.sum(slice => slice.spots.count(spot => spot is some(it) and Int(it) == kind))
    })
  }

  // The guests sit in the order of their dishes.
  expect dishes.map(dish => screen.seat(dish.number - 1)).is_sorted()
}

fn check_knife(screen: Screen, selected: Int) {
  dishes = screen.dishes()
  expect dishes.filter(dish => dish.is_chosen) == [dishes[selected]]

  beside = if selected == dishes.size - 1 {
    dishes[selected].left - 1
  } else {
    dishes[selected].right + 1
  }

  expect screen.column_of(screen.row_of("┃"), "┃") == beside
  expect screen.column_of(screen.row_of("◄"), "█") == beside
}

// The notebook counts what's drawn on each guest's dish, and the legend names its symbols.
fn check_counts(screen: Screen, guests: Int) {
  legend = screen.lines[screen.row_of("░░░ cake")]
  for guest in 0..guests {
    (dish, row) = (screen.dish_of(guest), screen.guest_row(guest))
    expect screen.noted(row, "░") == "+1" and screen.noted(row + 1, "░") == "×{dish.slices}"
    for kind, count in dish.toppings {
      if screen.noted(row + 1, symbols[kind]) is some(cell) {
        expect cell == if count == 0 { "" } else { "×{count}" }
        expect legend.contains("{symbols[kind]}  {nouns[kind]}")
      } else {
        expect count == 0
      }
    }
  }
}

test "the picture and the notebook's counts show the cake as it stands" {
  set_time_limit(120s)
  occasion = each(Occasion.all)
  size = each((80, 24), (97, 30), (130, 50))
  var rng = random.new(size.0), game = App.new(u64(size.1), occasion)
  secrets = peek(game)
  for _ in 0..20 {
    screen = Screen {
      lines: press(edit game, some_moves(edit rng), size).lines().map(line => "{line}"),
    }

    check_picture(screen, secrets, game.party.division)
    check_knife(screen, game.selected)
    check_counts(screen, occasion.guests)
  }
}

fn some_moves(edit rng: random.Rng) -> Text {
  keys = "h hh hhhhhhh l ll lllllll j j k 1 2 3 4 5".split(' ').list()
  List.filled_by(4, _ => keys[rng.below(keys.size)]).join("")
}
