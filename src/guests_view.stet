// The bottom of the screen: two rows for each guest, with what they said at the last serving and
// their part of the notebook.
import extra/tui { Frame }
import ./family
import ./notebook_view
import ./paint { ink }
import ./party { Party }
import ./speech

const rows_per_guest = 2
const speech_column = 11
const speech_width = 40
const label_width = 7

// On a wide screen, the notebook stays close to the remarks.
pub const max_columns = 90

// There's a heading above the guests, and a legend below them.
pub fn min_rows(guests: Size) -> Size { guests * rows_per_guest + 2 }

pub fn draw(edit frame: Frame, current: Party) {
  guests = current.division.guests()
  pitch = (frame.rows - 2) / guests
  notebook_column = frame.columns - notebook_view.width(current)
  for guest in 0..guests {
    row = 1 + guest * pitch
    relative = family.seated(guest)
    frame.put(1, row, "{guest + 1} {relative.title}", ink(relative.color, bold: true))
    draw_remark(edit frame, row, current, guest)
    notebook_view.draw_entry(edit frame, notebook_column, row, current, guest)
    if notebook_column - label_width >= speech_column + speech_width {
      frame.put(notebook_column - label_width, row, " taste", ink(paint.gray))
      frame.put(notebook_column - label_width, row + 1, " plate", ink(paint.gray))
    }
  }

  frame.put(1, 0, heading(current), ink(paint.gray))
  notebook_view.draw_heading(edit frame, notebook_column, 0, current)
  notebook_view.draw_legend(edit frame, frame.rows - 1, current)
}

fn heading(current: Party) -> Text {
  if current.servings == 0 { return "Nobody has had a taste yet." }
  if current.is_as_served() { return "The guests say:" }
  "At the last serving, before your changes:"
}

fn draw_remark(edit frame: Frame, row: Int, current: Party, guest: Size) {
  relative = family.seated(guest)
  serving = current.last_serving
    else return frame.put(speech_column, row, relative.greeting, ink(paint.gray))

  said = serving.remarks[guest]
  if said.is_envious {
    frame.put(1, row + 1, "✗ envious", ink(paint.red))
  } else {
    frame.put(1, row + 1, "✓ content", ink(paint.green))
  }

  style = ink(if current.is_as_served() { paint.chalk } else { paint.gray })
  frame.put(speech_column, row, speech.verdict(relative, said), style)
  frame.put(speech_column, row + 1, speech.reason(said), style)
}
