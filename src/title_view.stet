// The top line: which party this is, and the score.
import extra/tui { Frame }
import ./app { App }
import ./paint { ink }

pub fn draw(edit frame: Frame, game: App) {
  occasion = game.party.occasion
  frame.put(1, 0, "Cake Without Envy", ink(paint.gold, bold: true))
  frame.append("  Party {Int(occasion) + 1}: {occasion.title}", ink(paint.chalk))

  rule = if game.party.smallest > 1 { "Min {game.party.smallest}  " } else { "" }
  score = "{rule}Servings {game.party.servings()}  Par {occasion.par}  ★ {game.total_stars()}"
  frame.put(frame.columns - 1 - score.char_count(), 0, score, ink(paint.chalk))
}
