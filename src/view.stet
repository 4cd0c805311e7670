// Lays out the screen, and has each of its parts drawn.
import extra/term_ui as ui
import extra/tui { Frame }
import ./app { App }
import ./cake_view
import ./decorations
import ./footer_view
import ./guests_view
import ./help_view
import ./keyboard
import ./paint
import ./party { Party }
import ./tastes { Tastes }
import ./title_view

// The largest party just fits in a standard terminal.
const min_columns = 80
const min_rows = 24
const roomy_rows = 34

pub fn show(edit game: App) {
  ui.with_size((columns, rows) => {
    if columns >= min_columns and rows >= min_rows {
      keyboard.handle_keys(edit game)
      show_game(game)
    } else {
      keyboard.handle_only_quit()
      ui.text(
        "The cake doesn't fit. Make the window at least {min_columns} by {min_rows}, or press q to quit."
      )
    }
  })
}

fn show_game(game: App) {
  // The timer's only job is to make the view run again.
  if game.party.outcome == :won { _ = ui.every("confetti", decorations.confetti_beat) }
  time = ui.elapsed()
  ui.canvas((edit frame) => draw(edit frame, game, time))
}

fn draw(edit frame: Frame, game: App, time: Duration) {
  // Drawing gets at the tastes in just three ways, which `party.secrets_are_kept` covers: by asking
  // what's known, from the worksheet and from `Party.revealed`. Nor can it peek by giving up on a
  // copy of the party.
  claim never uses Tastes.feeling except [
    Party.known_feeling,
    Party.worksheet_entry,
    guests_view.draw_worths,
  ]
  claim never uses Party.give_up

  paint.fill(edit frame)
  if game.notice == :help { return help_view.draw(edit frame) }

  // A tall screen has room for a blank row after each guest.
  guests = game.party.occasion.guests
  guest_rows = guests_view.min_rows(guests) + if frame.rows >= roomy_rows { guests } else { 0 }
  footer = frame.rows - 2
  middle = footer - guest_rows

  wide = frame.columns
  narrow = min(wide, guests_view.max_columns)

  band(edit frame, 0, 1, wide, (edit part) => title_view.draw(edit part, game))
  band(edit frame, 1, middle, wide, (edit part) => cake_view.draw(edit part, game, time))
  band(edit frame, middle, footer, narrow, (edit part) => {
    guests_view.draw(edit part, game.party, game.shows_worksheet)
  })

  band(edit frame, footer, frame.rows, narrow, (edit part) => footer_view.draw(edit part, game))
}

// Lets `draw_part` paint the middle of the rows from `top` up to `bottom`, as a frame of its own.
fn band(edit frame: Frame, top: Size, bottom: Size, columns: Size, draw_part: fn(edit Frame)) {
  var part = Frame.new((columns, bottom - top))
  paint.fill(edit part)
  draw_part(edit part)
  frame.put_frame((frame.columns - columns) / 2, top, part)
}
