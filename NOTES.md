# Notes

## Open questions
- May a guest be handed an empty plate? The spec doesn't say. Here every piece has at least one slice.
  Every cake has a fair answer without one, but allowing it would add some. About one Tea for Two in
  twenty could be won by giving one guest the whole cake, since it's worth nothing or less to the other.

## Rules that must always hold
1. Every cake has a fair answer, and I can reach it with the keys.
2. Any fair serving wins, and no other does.
3. A guest is envious exactly when another piece is worth more to them. A tie isn't envy.
4. Nobody's tastes change during a party, and nor does the cake.
5. Every clue is true.
6. Tastes are secret until the party is over, apart from what the clues have told me.
7. The whole cake is served, and each guest gets one piece of their own.

## Other rules
- Cuts fall only between slices, and a cut stops one slice short of its neighbor.
- The knife is in the cut on the chosen piece's right, or on its left for the last piece.
- A party opens with nearly equal pieces, and those cuts are never fair, whoever gets which.
- Each guest loves exactly one topping, and no two guests have all the same tastes.
- An envious guest names the plate that's worth most to them, and something that makes it better.
- A guest mentions a taste that's still secret if one speaks for the plate that they'd take, and
  otherwise what matters most. Not caring for a topping can explain being content, but never envy.
- Serving again without changing anything does nothing, and isn't counted.
- A win earns three stars within par, two within twice par, and otherwise one. Servings are unlimited.
- Giving up earns no stars, and is followed by a new cake for the same party.
- After the seventh party, it repeats with new cakes.
- The key that closes the help, or says no to giving up, does nothing else, even if it's q. Any key
  will do, except Ctrl-C, Ctrl-L and Ctrl-Z, which always interrupt, redraw and suspend.
- Nothing is saved between games.
- While the window is too small, the party waits, and only quitting works.
