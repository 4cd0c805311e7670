// The last two lines: how things stand, and the keys to press next.
import extra/tui { Frame }
import ./app { App }
import ./occasion { max_stars }
import ./paint { ink }
import ./party { Party }

// Each hint is a key and what it does.
data Footer { status: Text, hints: List<(Text, Text)> }

pub fn draw(edit frame: Frame, game: App) {
  footer = footer_for(game)
  frame.put(1, 0, footer.status, ink(paint.chalk, bold: true))
  frame.put(0, 1, " ", ink(paint.gray))
  for (key, meaning) in footer.hints {
    frame.append(key, ink(paint.gold))
    frame.append(" {meaning}  ", ink(paint.gray))
  }
}

fn footer_for(game: App) -> Footer {
  if game.notice == :give_up_question {
    return question(
      "Give up on this cake, and see a fair answer?",
      yes: "give up",
      no: "keep cutting",
    )
  }

  if game.notice == :quit_question {
    return question("Quit? Nothing is saved.", yes: "quit", no: "stay")
  }

  if game.party.outcome == :gave_up {
    return ending("Here's one way to leave nobody envious. No stars this time.", game)
  }

  if game.party.outcome == :won { return ending(congratulations(game), game) }
  in_play(game)
}

fn question(take status: Text, yes: Str, no: Str) -> Footer {
  Footer { status, hints: [("y", yes), ("any other key", no)] }
}

fn ending(take status: Text, game: App) -> Footer {
  next = game.next_occasion()
  onward = if next == game.party.occasion { "another cake" } else { "on to {next.title}" }
  Footer { status, hints: [("n", onward), ("q", "quit")] }
}

fn congratulations(game: App) -> Text {
  stars = "★".repeat(game.party_stars()) + "☆".repeat(max_stars - game.party_stars())
  toast = if game.party.occasion.following() is none {
    "The whole family toasts the cake cutter."
  } else {
    "Everyone tucks in."
  }

  "{stars} No envy, in {game.party.servings().with_noun("serving", "servings")}! {toast}"
}

fn in_play(game: App) -> Footer {
  Footer {
    status: if game.shows_worksheet { worksheet_caption(game.party) } else { progress(game.party) },
    hints: [
      ("←→", "cut"),
      ("↑↓", "piece"),
      ("1-{game.party.occasion.guests}", "hand it to"),
      ("Enter", "serve"),
      ("u", "undo"),
      ("w", "sheet"),
      ("?", "help"),
      ("q", "quit"),
    ],
  }
}

fn worksheet_caption(current: Party) -> Text {
  subject = if current.matches_serving_in_view() {
    "serving {current.in_view} of {current.servings()}"
  } else {
    "the cake as it stands"
  }

  "Worksheet for {subject}: each piece's least..most worth."
}

// How the serving in view went, and what to try next.
fn progress(current: Party) -> Text {
  if current.offers_draft() { return "Press ] for the cuts that you haven't served." }

  serving = current.serving_in_view()
    else return "Their tastes are secret. Serve the cake to hear what they think."
  if not current.matches_serving_in_view() { return "Serve again when you're ready." }

  envious = serving.remarks.count(said => said.is_envious)
  if current.in_view < current.servings() {
    wanted = "{envious.with_noun("guest", "guests")} wanted another plate"
    return "At serving {current.in_view}, {wanted}. Press u for the latest."
  }

  advice = if current.servings() > current.occasion.par {
    "Keep going, or press g to give up."
  } else {
    "Slide a cut or swap some pieces."
  }

  "{envious.with_noun("guest wants", "guests want")} another plate. {advice}"
}
