# Notes

## Open questions
None.

## Rules that must always hold
1. Every cake has a fair answer, and I can reach it with the keys, whatever `--smallest` is.
2. Any fair serving wins, and no other does.
3. A guest is envious exactly when another piece is worth more to them. A tie isn't envy.
4. Nobody's tastes change during a party, and nor does the cake.
5. Every clue is true.
6. Tastes are secret until the party is over, apart from what I can work out from the remarks.
7. The whole cake is served, and each guest gets one piece of their own. A plate is never empty.
8. The worksheet is never wrong. Each true worth lies within its range, and a guest marked "content"
   or "envious" is so when I serve.
9. The worksheet tells me nothing that I couldn't have worked out from what I've seen and heard.
10. Looking at the worksheet or at an earlier serving never costs a serving, and never gets a new clue.
11. No piece ever has fewer slices than `--smallest` asks for, even in the answer shown on giving up.
12. `--smallest 1` is the same as no option, and both give each seed the cakes that it has always had
    at the party that the game starts at.
13. In a window that fits the game, q alone never loses my stars, or an unfinished party's servings.
14. After only looking back, I can always return to the cuts and plates that I had, for free.
15. Two games with the same seed and `--smallest` get the same cakes at each party, in the same order.

## Other rules
- Cuts fall only between slices, and a cut stops `--smallest` slices short of its neighbor or the end.
  A slide that's stopped pushes no other cut, and isn't a change to the cuts.
- With `--smallest` 2 or 3, a cake is chosen as usual, counting all of its fair answers, and is then
  passed over if each of them has too small a piece. It may have just one that I can make.
- "Min 2" or "Min 3" is on the top line, before the servings. There's no "Min 1".
- The knife is in the cut on the chosen piece's right, or on its left for the last piece.
- A party opens with nearly equal pieces, and those cuts are never fair, whoever gets which.
- Each guest loves exactly one topping, and no two guests have all the same tastes.
- An envious guest names the plate that's worth most to them, and something that makes it better.
- A guest mentions a taste that's still secret if one speaks for the plate that they'd take, and
  otherwise what matters most. Not caring for a topping can explain being content, but never envy.
- Enter counts as a serving unless the cuts and plates are those of the latest one. Either way, it
  brings the latest into view and shows the remarks. No other move opens or shuts the worksheet but w.
- Only what README.md lists narrows a guest's possible tastes: not the rest of a clue, what went
  unsaid, the other guests or the kind of party. What follows from them doesn't go in the notebook.
- The worksheet shows one number where a piece's least and most are equal. Its verdict never looks
  like a remark, and all "content" doesn't win until I serve.
- After I change a serving's cuts or plates, the heading says which serving the remarks came from.
- [ and ] lay out the serving before or after the one in view, with its remarks and faces, and u the
  latest. Past either end they do nothing, even to my changes, except that ] may lay out the draft.
  The chosen piece, the notebook and the possible tastes stay as they are.
- Cuts and plates that match any serving of this party never become the draft. Laying the draft out
  doesn't use it up. The status line offers it just when ] would lay it out, except on the worksheet.
- Once a party is over, w, [ and ] do nothing. Each party opens on the remarks, with no servings.
- A win earns three stars within par, two within twice par, and otherwise one. Servings are unlimited.
- Giving up earns no stars, and is followed by a new cake for the same party.
- After the seventh party, it repeats with new cakes.
- The key that closes the help, or says no to a question, does nothing else, even if it's q. Any key
  will do, except Ctrl-C, Ctrl-L and Ctrl-Z, which always interrupt, redraw and suspend.
- The mouse is captured, and does nothing.
- Nothing is saved between games.
- While the window is too small, the party waits, and only quitting works. It doesn't ask first.
