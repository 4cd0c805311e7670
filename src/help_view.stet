// The page that explains the game.
import extra/tui { Frame }
import ./paint { ink }

const width = 76

const page = """
  HOW TO PLAY
  Give each guest a piece, so that nobody would rather have another plate.
  Each serving gets a clue from everyone. Win within par for three stars.
    ↑ ↓ Tab  choose a piece              Enter  serve (or Space)
    ← →      slide the knife beside it   u      go back to the latest serving
    1-5      hand it to that guest       [ ]    an earlier or later serving
    h j k l  the same as the arrows      g      give up, and see an answer
    w        worksheet or remarks        q      quit
  Looking back keeps unserved cuts as a draft. To get it back, press u then ].

  WHAT A PIECE IS WORTH
  Each slice of cake is +1 to everyone. Each topping on it is +5 to a guest
  who loves it, +2 if they like it, 0 if they don't care and -3 if they hate
  it. A guest only envies a piece that's worth more, so a tie is fine.
  Everyone loves just one topping, and tastes are new at each party.

  THE NOTEBOOK AND THE WORKSHEET
  Beside each guest are their tastes, with ? for one that's still secret.
  Below those, ×2 means that there are two of that on their plate right now.
  The worksheet has the least..most that each piece could be worth to them,
  with [their own]. Its verdict is content or envious if they'd be so with
  all the tastes that fit what you've heard, and otherwise it's unsure.

  Press any key to go back to the cake.
  """

pub fn draw(edit frame: Frame) {
  lines = page.lines()
  for at, line in lines {
    is_heading = line == line.upper_ascii()
    style = if is_heading { ink(paint.gold, bold: true) } else { ink(paint.chalk) }
    frame.put((frame.columns - width) / 2, (frame.rows - lines.size) / 2 + at, line, style)
  }
}
