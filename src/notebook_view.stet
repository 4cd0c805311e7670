// The notebook has a column for plain slices and one for each topping. For each guest it shows what
// one of those is worth, if that's known, and how many are on their plate.
import extra/tui { Color, Frame }
import ./cake
import ./paint { ink }
import ./party { Party }
import ./puzzle
import ./speech
import ./tastes { Feeling }

const column_width = paint.topping_width + 1

pub fn width(current: Party) -> Int { (current.menu().size + 1) * column_width }

pub fn draw_heading(edit frame: Frame, left: Int, row: Int, current: Party) {
  paint.draw_sponge(edit frame, left, row)
  for at, topping in current.menu() {
    paint.draw_topping(edit frame, left + (at + 1) * column_width, row, topping)
  }
}

pub fn draw_entry(edit frame: Frame, left: Int, row: Int, current: Party, guest: Size) {
  piece = puzzle.plate(current.cake(), current.division, guest)
  frame.put(left, row, signed(tastes.slice_points), ink(paint.chalk))
  frame.put(left, row + 1, "×{piece.size}", ink(paint.gray))

  for at, topping in current.menu() {
    column = left + (at + 1) * column_width
    if current.known_feeling(guest, topping) is some(feeling) {
      frame.put(column, row, signed(feeling.points), ink(color_of(feeling), bold: true))
    } else {
      frame.put(column, row, " ?", ink(paint.gray))
    }

    amount = cake.amount(piece, topping)
    if amount > 0 { frame.put(column, row + 1, "×{amount}", ink(paint.gray)) }
  }
}

pub fn draw_legend(edit frame: Frame, row: Int, current: Party) {
  paint.draw_sponge(edit frame, 1, row)
  frame.append(" cake", ink(paint.gray))
  for topping in current.menu() {
    paint.draw_topping(edit frame, frame.write_position().0 + 1, row, topping)
    frame.append(" {speech.noun(topping)}", ink(paint.gray))
  }
}

fn signed(points: Int) -> Text {
  if points > 0 { "+{points}" } else { "{points}".pad_start(2) }
}

table color_of(feeling: Feeling) -> Color {
  :loves   => paint.gold
  :likes   => paint.green
  :ignores => paint.chalk
  :hates   => paint.red
}
