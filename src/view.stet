// Lays out the screen, and has each of its parts drawn.
import extra/term_ui as ui
import extra/tui { Frame }
import ./app { App }
import ./cake_view
import ./decorations
import ./guests_view
import ./help_view
import ./keyboard
import ./occasion { max_stars }
import ./paint { ink }
import ./party { Party }
import ./tastes { Tastes }

// The largest party just fits in a standard terminal.
const min_columns = 80
const min_rows = 24
const roomy_rows = 34

pub fn show(edit game: App) {
  ui.with_size((columns, rows) => {
    if columns >= min_columns and rows >= min_rows {
      keyboard.handle_keys(edit game)
      show_game(game)
    } else {
      keyboard.handle_only_quit()
      ui.text(
        "The cake doesn't fit. Make the window at least {min_columns} by {min_rows}, or press q to quit."
      )
    }
  })
}

fn show_game(game: App) {
  // The timer's only job is to make the view run again.
  if game.party.outcome == :won { _ = ui.every("confetti", decorations.confetti_beat) }
  time = ui.elapsed()
  ui.canvas((edit frame) => draw(edit frame, game, time))
}

fn draw(edit frame: Frame, game: App, time: Duration) {
  // Drawing gets at the tastes in just three ways, which `party.secrets_are_kept` covers: by asking
  // what's known, from the worksheet and from `Party.revealed`. Nor can it peek by giving up on a
  // copy of the party.
  claim never uses Tastes.feeling except [
    Party.known_feeling,
    Party.worksheet_entry,
    guests_view.draw_worths,
  ]
  claim never uses Party.give_up

  paint.fill(edit frame)
  if game.notice == :help { return help_view.draw(edit frame) }

  // A tall screen has room for a blank row after each guest.
  guests = game.party.occasion.guests
  guest_rows = guests_view.min_rows(guests) + if frame.rows >= roomy_rows { guests } else { 0 }
  footer = frame.rows - 2
  middle = footer - guest_rows

  wide = frame.columns
  narrow = min(wide, guests_view.max_columns)

  band(edit frame, 0, 1, wide, (edit part) => draw_title(edit part, game))
  band(edit frame, 1, middle, wide, (edit part) => cake_view.draw(edit part, game, time))
  band(edit frame, middle, footer, narrow, (edit part) => {
    guests_view.draw(edit part, game.party, game.shows_worksheet)
  })

  band(edit frame, footer, frame.rows, narrow, (edit part) => draw_footer(edit part, game))
}

// Lets `draw_part` paint the middle of the rows from `top` up to `bottom`, as a frame of its own.
fn band(edit frame: Frame, top: Size, bottom: Size, columns: Size, draw_part: fn(edit Frame)) {
  var part = Frame.new((columns, bottom - top))
  paint.fill(edit part)
  draw_part(edit part)
  frame.put_frame((frame.columns - columns) / 2, top, part)
}

fn draw_title(edit frame: Frame, game: App) {
  occasion = game.party.occasion
  frame.put(1, 0, "Cake Without Envy", ink(paint.gold, bold: true))
  frame.append("  Party {Int(occasion) + 1}: {occasion.title}", ink(paint.chalk))

  rule = if game.party.smallest > 1 { "Min {game.party.smallest}  " } else { "" }
  score = "{rule}Servings {game.party.servings()}  Par {occasion.par}  ★ {game.total_stars()}"
  frame.put(frame.columns - 1 - score.char_count(), 0, score, ink(paint.chalk))
}

fn status(game: App) -> Text {
  current = game.party
  if game.notice == :give_up_question { return "Give up on this cake, and see a fair answer?" }
  if game.notice == :quit_question { return "Quit? Nothing is saved." }
  if current.outcome == :gave_up {
    return "Here's one way to leave nobody envious. No stars this time."
  }

  if current.outcome == :won { return congratulations(game) }
  if game.shows_worksheet { return worksheet_caption(current) }
  if current.offers_draft() { return "Press ] for the cuts that you haven't served." }

  serving = current.serving_in_view()
    else return "Their tastes are secret. Serve the cake to hear what they think."
  if not current.matches_serving_in_view() { return "Serve again when you're ready." }

  envious = serving.remarks.count(said => said.is_envious)
  if current.in_view < current.servings() {
    wanted = "{envious.with_noun("guest", "guests")} wanted another plate"
    return "At serving {current.in_view}, {wanted}. Press u for the latest."
  }

  advice = if current.servings() > current.occasion.par {
    "Keep going, or press g to give up."
  } else {
    "Slide a cut or swap some pieces."
  }

  "{envious.with_noun("guest wants", "guests want")} another plate. {advice}"
}

fn worksheet_caption(current: Party) -> Text {
  subject = if current.matches_serving_in_view() {
    "serving {current.in_view} of {current.servings()}"
  } else {
    "the cake as it stands"
  }

  "Worksheet for {subject}: each piece's least..most worth."
}

fn congratulations(game: App) -> Text {
  stars = "★".repeat(game.party_stars()) + "☆".repeat(max_stars - game.party_stars())
  toast = if game.party.occasion.following() is none {
    "The whole family toasts the cake cutter."
  } else {
    "Everyone tucks in."
  }

  "{stars} No envy, in {game.party.servings().with_noun("serving", "servings")}! {toast}"
}

fn key_hints(game: App) -> List<(Text, Text)> {
  if game.notice == :give_up_question {
    return [("y", "give up"), ("any other key", "keep cutting")]
  }

  if game.notice == :quit_question { return [("y", "quit"), ("any other key", "stay")] }

  if game.party.outcome is not none {
    next = game.next_occasion()
    return [
      ("n", if next == game.party.occasion { "another cake" } else { "on to {next.title}" }),
      ("q", "quit"),
    ]
  }

  [
    ("←→", "cut"),
    ("↑↓", "piece"),
    ("1-{game.party.occasion.guests}", "hand it to"),
    ("Enter", "serve"),
    ("u", "undo"),
    ("w", "sheet"),
    ("?", "help"),
    ("q", "quit"),
  ]
}

fn draw_footer(edit frame: Frame, game: App) {
  frame.put(1, 0, status(game), ink(paint.chalk, bold: true))
  frame.put(0, 1, " ", ink(paint.gray))
  for (key, meaning) in key_hints(game) {
    frame.append(key, ink(paint.gold))
    frame.append(" {meaning}  ", ink(paint.gray))
  }
}
