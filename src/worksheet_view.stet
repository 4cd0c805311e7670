// The worksheet takes the place of the remarks. It has a column for each piece, and for each guest
// a verdict beside their name and a row of ranges under it.
import extra/tui { Frame }
import ./division { Division }
import ./family
import ./paint { centered, ink }
import ./party { Party }
import ./worksheet { Range }

// Five columns just fit beside the wedding's notebook, and each has room for [-29..-15].
const column_width = 10

fn middle_of(piece: Size) -> Int { piece * column_width + column_width / 2 }

pub fn draw_heading(edit frame: Frame, row: Int, cuts: Division) {
  for guest, piece in cuts.plates {
    owner = family.seated(guest)
    centered(edit frame, middle_of(piece), row, owner.title, ink(owner.color))
  }
}

pub fn draw_entry(edit frame: Frame, verdict_column: Int, row: Int, current: Party, guest: Size) {
  entry = current.worksheet_entry(guest)

  // The guest hasn't said this, so it has neither the marks nor the colors of a remark.
  frame.put(verdict_column, row, "by the sums: ", ink(paint.gray))
  frame.append(
    entry.verdict.name,
    ink(if entry.verdict is :unsure { paint.gray } else { paint.gold }),
  )

  for piece, range in entry.ranges {
    is_own = piece == current.division.plates[guest]
    text = if is_own { "[{range_text(range)}]" } else { range_text(range) }
    style = if is_own { ink(family.seated(guest).color, bold: true) } else { ink(paint.chalk) }
    centered(edit frame, middle_of(piece), row + 1, text, style)
  }
}

fn range_text(range: Range) -> Text {
  if range.least == range.most { "{range.least}" } else { "{range.least}..{range.most}" }
}
