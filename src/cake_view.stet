// The top of the screen: the knife, the cake, and under each piece the guest who holds it.
import extra/tui { Color, Frame, Style }
import ./app { App }
import ./cake { Slice, spots_per_slice }
import ./decorations
import ./family
import ./paint { centered, crumb, ink, sponge }
import ./party { Party }

// Slices alternate between two shades, so that they can be counted.
const cream: [Color; 2] = [:numbered(230), :numbered(231)]
const jam: Color = :numbered(168)

const margin = 1
const guest_width = 10

// The rows that the smallest picture needs, besides those for the toppings.
const min_other_rows = 6

// `spacing` is the number of rows from one topping to the next, and `rim` is the number of bare
// ones behind and in front of them.
data Shape { spacing: Int, rim: Int, side_rows: Int, shows_hair: Bool }

table shape_for(spare_rows: Int) -> Shape {
  ..=0    => Shape { spacing: 1, rim: 0, side_rows: 2, shows_hair: false }
  1..=2   => Shape { spacing: 1, rim: 0, side_rows: 2, shows_hair: true }
  3..=5   => Shape { spacing: 2, rim: 0, side_rows: 2, shows_hair: true }
  6..=9   => Shape { spacing: 2, rim: 0, side_rows: 3, shows_hair: true }
  10..=15 => Shape { spacing: 2, rim: 1, side_rows: 5, shows_hair: true }
  else    => Shape { spacing: 2, rim: 1, side_rows: 7, shows_hair: true }
}

fn Shape.top_rows(self) -> Int { (spots_per_slice - 1) * @spacing + 1 + 2 * @rim }

fn Shape.cake_rows(self) -> Int { @top_rows() + @side_rows }

// The knife, the cake, the plates and the guests.
fn Shape.rows(self) -> Int {
  1 + @cake_rows() + 1 + if @shows_hair { 3 } else { 2 }
}

pub fn draw(edit frame: Frame, game: App, time: Duration) {
  shape = shape_for(frame.rows - spots_per_slice - min_other_rows)
  top = (frame.rows - shape.rows()) / 2 + 1
  slices = game.party.cake()
  cuts = game.party.division
  is_cutting = game.party.outcome is none

  if top > decorations.bunting_rows { decorations.draw_bunting(edit frame) }
  if game.party.outcome == :won { decorations.draw_confetti(edit frame, time) }

  // Each slice has a column on its left, which is where a cut would go.
  span = frame.columns - 2 * margin - 1
  columns = List.filled_by(slices.size + 1, edge => margin + edge * span / slices.size)
  for at, slice in slices {
    draw_slice(edit frame, slice, (columns[at], columns[at + 1]), top, shape, cream[at % 2])
  }

  edges = cuts.edges.map(edge => columns[edge])
  for edge, column in edges {
    gap = if is_cutting and edge == game.knife() { "┃" } else { " " }
    for row in top..top + shape.cake_rows() { frame.put(column, row, gap, ink(paint.gold)) }
  }

  if is_cutting {
    centered(edit frame, edges[game.knife()], top - 1, "◄ █ ►", ink(paint.gold))
  }

  draw_plates(edit frame, game, edges, top + shape.cake_rows(), shape)
}

fn draw_slice(
  edit frame: Frame,
  slice: Slice,
  columns: (Int, Int),
  top: Int,
  shape: Shape,
  shade: Color,
) {
  (left, right) = columns
  width = right - left
  for row in 0..shape.top_rows() {
    frame.put(left, top + row, " ".repeat(width), Style { background: shade })
  }

  for at, spot in slice.spots {
    topping = spot else continue

    // Where there's room, the rows are staggered, so that the toppings look scattered.
    slack = width - 1 - paint.topping_width
    column = left + 1 + (left + at * 2) % (slack + 1)
    paint.draw_topping(edit frame, column, top + shape.rim + at * shape.spacing, topping)
  }

  for layer in 0..shape.side_rows {
    row = top + shape.top_rows() + layer
    if layer % 2 == 0 {
      frame.put(left, row, "┊" + "░".repeat(width - 1), Style { color: crumb, background: sponge })
    } else {
      frame.put(left, row, "▀".repeat(width), Style { color: jam, background: sponge })
    }
  }
}

fn draw_plates(edit frame: Frame, game: App, edges: [Int], row: Int, shape: Shape) {
  middles = List.filled_by(edges.size - 1, piece => (edges[piece] + edges[piece + 1]) / 2)
  for piece, seat in spread_out(middles, frame.columns) {
    guest = game.party.division.holder(piece)
    relative = family.seated(guest)
    style = ink(relative.color)
    is_selected = piece == game.selected and game.party.outcome is none

    inside = edges[piece + 1] - edges[piece] - 3
    dish = if is_selected { "╚{"═".repeat(inside)}╝" } else { "╰{"─".repeat(inside)}╯" }
    frame.put(
      edges[piece] + 1,
      row,
      dish,
      if is_selected { ink(paint.gold, bold: true) } else { style },
    )
    centered(edit frame, middles[piece], row, "{guest + 1}", ink(relative.color, bold: true))

    face_row = row + if shape.shows_hair { 2 } else { 1 }
    if shape.shows_hair { centered(edit frame, seat, row + 1, relative.hair, style) }
    centered(edit frame, seat, face_row, face(game.party, guest), style)
    centered(edit frame, seat, face_row + 1, " {relative.title} ", Style {
      ..style,
      reverse: is_selected,
    })
  }
}

// An envious guest looks toward the plate that they want.
fn face(current: Party, guest: Size) -> Str {
  if current.outcome is not none { return "(^u^)" }
  serving = current.serving_in_view() else return "(o.o)"
  if not current.matches_serving_in_view() { return "(o.o)" }

  said = serving.remarks[guest]
  plates = serving.division.plates
  if not said.is_envious {
    "(^u^)"
  } else if plates[said.other] < plates[guest] {
    "(<_<)"
  } else {
    "(>_>)"
  }
}

// Guests with thin pieces shuffle sideways, until nobody overlaps or is off the screen.
fn spread_out(middles: [Int], columns: Int) -> List<Int> {
  var seats = copy middles, limit = guest_width / 2
  for edit seat in seats {
    seat = max(seat, limit)
    limit = seat + guest_width
  }

  limit = columns - guest_width / 2
  for at in reverse 0..seats.size {
    seats[at] = min(seats[at], limit)
    limit = seats[at] - guest_width
  }

  seats
}
