// The bottom of the screen: two rows for each guest, with what they said at the serving in view
// or their part of the worksheet, and their part of the notebook. Once the party is over, each
// plate's worth replaces the remarks.
import extra/tui { Frame }
import ./division { Division }
import ./family
import ./notebook_view
import ./paint { ink }
import ./party { Party }
import ./puzzle { Puzzle }
import ./speech
import ./worksheet_view

const rows_per_guest = 2
const speech_column = 11
const speech_width = 40
const label_width = 7
const worth_width = 8
const bar_width = 6

// On a wide screen, the notebook stays close to the remarks.
pub const max_columns = 90

// There's a heading above the guests, and a legend below them.
pub fn min_rows(guests: Size) -> Size { guests * rows_per_guest + 2 }

pub fn draw(edit frame: Frame, current: Party, shows_worksheet: Bool) {
  guests = current.division.guests()
  pitch = (frame.rows - 2) / guests
  notebook_column = frame.columns - notebook_view.width(current)
  revealed = current.revealed()
  for guest in 0..guests {
    row = 1 + guest * pitch
    relative = family.seated(guest)
    frame.put(1, row, "{guest + 1} {relative.title}", ink(relative.color, bold: true))
    if revealed is some(secrets) {
      draw_worths(edit frame, row, secrets, current.division, guest)
    } else if shows_worksheet {
      worksheet_view.draw_entry(edit frame, speech_column, row, current, guest)
    } else {
      draw_remark(edit frame, row, current, guest)
    }

    notebook_view.draw_entry(edit frame, notebook_column, row, current, guest)
    if notebook_column - label_width >= speech_column + speech_width {
      frame.put(notebook_column - label_width, row, " taste", ink(paint.gray))
      frame.put(notebook_column - label_width, row + 1, " plate", ink(paint.gray))
    }
  }

  if shows_worksheet and revealed is none {
    worksheet_view.draw_heading(edit frame, 0, current.division)
  } else {
    frame.put(1, 0, heading(current), ink(paint.gray))
  }

  if revealed is not none { draw_owners(edit frame, current.division) }
  notebook_view.draw_heading(edit frame, notebook_column, 0, current)
  notebook_view.draw_legend(edit frame, frame.rows - 1, current)
}

fn heading(current: Party) -> Text {
  if current.outcome is not none { return "Piece:" }
  if current.servings() == 0 { return "Nobody has had a taste yet." }

  serving = "Serving {current.in_view} of {current.servings()}"
  if not current.matches_serving_in_view() { return "{serving}, before your changes:" }
  "{serving}. The guests {if current.in_view == current.servings() { "say" } else { "said" }}:"
}

fn draw_remark(edit frame: Frame, row: Int, current: Party, guest: Size) {
  relative = family.seated(guest)
  serving = current.serving_in_view()
    else return frame.put(speech_column, row, relative.greeting, ink(paint.gray))

  said = serving.remarks[guest]
  if said.is_envious {
    frame.put(1, row + 1, "✗ envious", ink(paint.red))
  } else {
    frame.put(1, row + 1, "✓ content", ink(paint.green))
  }

  style = ink(if current.matches_serving_in_view() { paint.chalk } else { paint.gray })
  frame.put(speech_column, row, speech.complaint_or_thanks(relative, said), style)
  frame.put(speech_column, row + 1, speech.reason(said), style)
}

// The columns of worths are in the same order as the pieces of cake.
fn draw_owners(edit frame: Frame, cuts: Division) {
  for piece in 0..cuts.guests() {
    owner = family.seated(cuts.holder(piece))
    frame.put(speech_column + piece * worth_width, 0, owner.title, ink(owner.color))
  }
}

// What every piece is worth to one guest, with their own in brackets.
fn draw_worths(edit frame: Frame, row: Int, secrets: Puzzle, cuts: Division, guest: Size) {
  frame.put(3, row + 1, "values", ink(paint.gray))
  own_worth = secrets.worth(cuts, guest, guest)
  for owner, piece in cuts.plates {
    worth = secrets.worth(cuts, guest, owner)
    column = speech_column + piece * worth_width
    is_own = owner == guest
    style = if is_own { ink(family.seated(guest).color, bold: true) } else { ink(paint.gray) }
    frame.put(column, row, if is_own { "[{worth}]" } else { " {worth}" }, style)

    // Nobody is envious by now, so their own piece has the longest bar.
    if worth > 0 {
      frame.put(column, row + 1, "▀".repeat((worth * bar_width).ceil_div(own_worth)), style)
    }
  }
}
