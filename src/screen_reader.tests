// Finds things on the screen as a player would. It uses none of the drawing code's names, symbols
// or sums, so that a slip there can't change what the tests expect.
import ./app { App }
import ./player { press }

pub const names: List<Text> = ["Grandpa", "Mia", "Nana", "Theo", "Auntie"]
pub const symbols: List<Text> = ["●", "≈", "◆", "■", "▲", "♣"]

pub data Screen { lines: List<Text> }

pub fn screen_after(edit game: App, keys: Str, size: (Int, Int) = (80, 24)) -> Screen {
  Screen { lines: press(edit game, keys, size).lines().map(line => "{line}") }
}

pub fn Screen.contains(self, text: Str) -> Bool { @lines.any(line => line.contains(text)) }

pub fn Screen.row_of(self, text: Str) -> Int {
  @lines.find_where(line => line.contains(text)) else panic("{text} isn't on the screen")
}

pub fn Screen.column_of(self, row: Int, text: Str) -> Int? {
  (before, after) = @lines[row].cut_text(text)
  if after is none { none } else { before.char_count() }
}

// What's in some cells of a row, without the spaces around it.
pub fn Screen.text(self, row: Int, from: Int, to: Int) -> Text {
  var text = ""
  for column, char in @lines[row].char_list() {
    if from <= column < to { text.push_char(char) }
  }

  text.trim()
}

// A piece as it's drawn. `toppings` has a count for each of the symbols.
pub data Dish {
  left: Int,
  right: Int,
  number: Int,
  is_chosen: Bool,
  slices: Int,
  toppings: List<Int>,
}

pub fn Screen.dishes(self) -> List<Dish> {
  row = @row_of("╯")
  var dishes = List<Dish>(), left = 0
  for right, char in @lines[row].char_list() {
    if char is '╰' | '╚' { left = right }
    if char is not '╯' | '╝' { continue }

    above = List.filled_by(row, line => @text(line, left, right + 1))
    digits = @text(row, left, right + 1).bytes.filter(byte => byte.is_digit())
    dishes.push(Dish {
      left,
      right,
      number: digits.to_int() else panic("a dish has no number"),
      is_chosen: char is '╝',
      slices: above[@row_of("░")].count("┊") + 1,
      toppings: symbols.map(symbol => above.sum(line => line.count(symbol))),
    })
  }

  dishes
}

pub fn Screen.dish_of(self, guest: Int) -> Dish {
  @dishes().first_where(dish => dish.number == guest + 1) else panic("a guest has no dish")
}

// The row with the guests' names, under the dishes.
pub fn Screen.seat_row(self) -> Int { @row_of("Grandpa") }

pub fn Screen.seat(self, guest: Int) -> Int {
  @column_of(@seat_row(), names[guest]) else panic("a guest has no seat")
}

pub fn Screen.face(self, guest: Int) -> Text {
  middle = @seat(guest) + (names[guest].size - 1) / 2
  @text(@seat_row() - 1, middle - 2, middle + 3)
}

// The first of a guest's two rows at the bottom.
pub fn Screen.guest_row(self, guest: Int) -> Int { @row_of("{guest + 1} {names[guest]}") }

// The notebook's cell in this row, under a symbol. It's none if the symbol has no column.
pub fn Screen.noted(self, row: Int, symbol: Str) -> Text? {
  column = try @column_of(@guest_row(0) - 1, symbol)
  @text(row, column - 1, column + 3)
}

// The words in a guest's first row, between two columns of a screen that's 80 wide.
fn Screen.guest_words(self, guest: Int, from: Int, to: Int) -> List<Text> {
  row = @guest_row(guest)
  expect @lines[row].starts_with(" {guest + 1} {names[guest]}")
  @text(row, from, to).words().map(word => "{word}")
}

// What each piece is worth to a guest, once the party is over.
pub fn Screen.worths(self, guest: Int) -> List<Text> { @guest_words(guest, 11, 51) }

// The cells in the bar under each of those worths.
pub fn Screen.bars(self, guest: Int) -> List<Int> {
  row = @guest_row(guest) + 1
  List.filled_by(@dishes().size, piece => @text(row, 11 + 8 * piece, 19 + 8 * piece).count("▀"))
}

// The first line that a guest says.
pub fn Screen.spoken(self, guest: Int) -> Text { @text(@guest_row(guest), 11, 51) }

pub fn Screen.noted_tastes(self, guest: Int) -> List<Text> { @guest_words(guest, 51, 80) }

// A guest's verdict and ranges, on a screen that's 80 wide.
pub fn Screen.worksheet_entry(self, guest: Int) -> Text {
  row = @guest_row(guest)
  label = " {guest + 1} {names[guest]}".pad_end(11) + "by the sums: "
  rest = @lines[row].strip_prefix(label) else panic("the worksheet isn't open")
  ranges = @lines[row + 1].cut_text(" ×").0.words().filter(word => word != "plate")
  "{rest.cut(' ').0} {ranges.join(" ")}"
}

pub fn Screen.status(self) -> Text { @lines[@lines.size - 2].trim() }

// Each is a key and what it does.
pub fn Screen.key_hints(self) -> List<Text> {
  @lines[@lines.size - 1].trim().split_text("  ").map(hint => "{hint}")
}
