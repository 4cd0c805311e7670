// How the screen is laid out, and what each key does.
import extra/term_ui as ui
import extra/tui { Frame, Key }
import ./app { Action, App }
import ./cake_view
import ./paint { ink }

// The largest party just fits in a standard terminal.
const min_columns = 80
const min_rows = 24

table action_for(key: Key) -> Action? {
  :left or :char('h')         => :slide(:left)
  :right or :char('l')        => :slide(:right)
  :up or :char('k')           => :select(:left)
  :down or :char('j') or :tab => :select(:right)
  :char('1')                  => :hand(0)
  :char('2')                  => :hand(1)
  :char('3')                  => :hand(2)
  :char('4')                  => :hand(3)
  :char('5')                  => :hand(4)
  else                        => none
}

pub fn show(edit game: App) {
  if ui.is_pressed(:char('q')) { ui.quit() }
  ui.with_size((columns, rows) => {
    if columns < min_columns or rows < min_rows {
      return ui.text(
        "The cake doesn't fit. Make the window at least {min_columns} by {min_rows}, or press q to quit."
      )
    }

    ui.intercept_keys(event => {
      :key(key, :plain) = event else return false
      game.act(action_for(key) else return false)
      true
    })

    ui.canvas((edit frame) => draw(edit frame, game))
  })
}

fn draw(edit frame: Frame, game: App) {
  band(edit frame, 0, 1, (edit part) => draw_title(edit part, game))
  band(edit frame, 1, frame.rows - 1, (edit part) => cake_view.draw(edit part, game))
  band(edit frame, frame.rows - 1, frame.rows, (edit part) => draw_keys(edit part, game))
}

// Lets `draw_part` paint the rows from `top` up to `bottom`, as a frame of their own.
fn band(edit frame: Frame, top: Size, bottom: Size, draw_part: fn(edit Frame)) {
  var part = Frame.new((frame.columns, bottom - top))
  for row in 0..part.rows { part.put(0, row, " ".repeat(part.columns), ink(paint.chalk)) }
  draw_part(edit part)
  frame.put_frame(0, top, part)
}

fn draw_title(edit frame: Frame, game: App) {
  occasion = game.party.occasion
  frame.put(1, 0, "Cake Without Envy", ink(paint.gold, bold: true))
  frame.append("  Party {Int(occasion) + 1}: {occasion.title}", ink(paint.chalk))
}

fn key_hints(game: App) -> List<(Text, Text)> {
  [("←→", "cut"), ("↑↓", "piece"), ("1-{game.party.occasion.guests}", "hand it to"), ("q", "quit")]
}

fn draw_keys(edit frame: Frame, game: App) {
  frame.put(0, 0, " ", ink(paint.gray))
  for (key, meaning) in key_hints(game) {
    frame.append(key, ink(paint.gold))
    frame.append(" {meaning}  ", ink(paint.gray))
  }
}
