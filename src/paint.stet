// The colors, and how each topping looks. Every topping has its own shape, for terminals and eyes
// that can't tell the colors apart.
import extra/tui { Color, Frame, Style }
import ./cake { Topping }

pub const wall: Color = :numbered(234)
pub const chalk: Color = :numbered(254)
pub const gray: Color = :numbered(245)
pub const gold: Color = :numbered(220)
pub const red: Color = :numbered(203)
pub const green: Color = :numbered(114)
pub const sponge: Color = :numbered(222)
pub const crumb: Color = :numbered(137)

pub fn ink(color: Color, bold: Bool = false) -> Style { Style { color, background: wall, bold } }

// The game paints its own background, so that its colors can be read on a light terminal too.
pub fn fill(edit frame: Frame) {
  for row in 0..frame.rows { frame.put(0, row, " ".repeat(frame.columns), ink(chalk)) }
}

pub fn centered(edit frame: Frame, middle: Int, row: Int, text: Str, style: Style) {
  frame.put(middle - (text.char_count() - 1) / 2, row, text, style)
}

// A symbol, its color and the color behind it. Two shades of one hue won't do, since a terminal
// with 16 colors may show them alike.
table topping_look(topping: Topping) -> (Str, u8, u8) {
  :cherry    => ("●", 231, 160)
  :frosting  => ("≈", 90, 218)
  :nut       => ("◆", 235, 173)
  :chocolate => ("■", 222, 52)
  :lemon     => ("▲", 235, 226)
  :mint      => ("♣", 235, 114)
}

pub const topping_width = 3

pub fn draw_topping(edit frame: Frame, column: Int, row: Int, topping: Topping) {
  (symbol, color, background) = topping_look(topping)
  frame.put(column, row, " {symbol} ", Style {
    color: :numbered(color),
    background: :numbered(background),
  })
}

// A sample of plain cake, the size of a topping.
pub fn draw_sponge(edit frame: Frame, column: Int, row: Int) {
  frame.put(column, row, "░".repeat(topping_width), Style { color: crumb, background: sponge })
}
