# Notes

## Rules that must always hold
1. Every cake has a fair answer, and I can reach it with the keys, whatever `--smallest` is.
2. Any fair serving wins, and no other does.
3. A guest is envious exactly when another piece is worth more to them. A tie isn't envy.
4. Nobody's tastes change during a party, and nor does the cake.
5. Every clue is true.
6. Tastes are secret until the party is over. Nothing, not even the worksheet, tells me more than I
   could have worked out from what I've seen and heard.
7. The whole cake is served, and each guest gets one piece of their own. No piece is ever empty or has
   fewer slices than `--smallest` asks for, even in the answer shown on giving up.
8. The worksheet is never wrong. Each true worth lies within its range, and a guest marked "content"
   or "envious" is so when I serve.
9. Looking is free. The worksheet and earlier servings never cost a serving or get a new clue, and
   after only looking, I can always return to the cuts and plates that I had, without a serving.
10. In a window that fits the game, q alone never loses my stars, or an unfinished party's servings.
11. Two games with the same seed and `--smallest` get the same cakes at each party, in the same order.

## Other rules
Cutting:
- Cuts fall only between slices. The knife is in the cut on the chosen piece's right, or on its left
  for the last piece.
- A slide that's stopped pushes no other cut, and isn't a change to the cuts.
- With `--smallest` 2 or 3, a cake is chosen as usual, counting all of its fair answers, and is then
  passed over if each of them has too small a piece. It may have just one that I can make.
- On the top line, "Min 2" or "Min 3" comes before the servings. There's no "Min 1".

Serving:
- Enter counts as a serving unless the cuts and plates are those of the latest one. Either way, it
  brings the latest into view and shows the remarks. Servings are unlimited.
- An envious guest names the plate that's worth most to them, and something that makes it better.
- A guest mentions a taste that's still secret if one speaks for the plate that they'd take, and
  otherwise what matters most. Not caring for a topping can explain being content, but never envy.
- After I change a serving's cuts or plates, the heading says which serving the remarks came from.

The worksheet:
- Only what README.md lists narrows a guest's possible tastes: not the rest of a clue, what went
  unsaid, the other guests or the kind of party. What follows from them doesn't go in the notebook.
- It shows one number where a piece's least and most are equal. Its verdict never looks like a remark,
  and all "content" doesn't win until I serve.

Looking back:
- [, ] and u bring back a serving's faces too. The chosen piece, the notebook and the possible tastes
  stay as they are. With no serving or draft to go to, they do nothing, even to my changes.
- Laying the draft out doesn't use it up. The status line offers it just when ] would lay it out,
  except on the worksheet.

From party to party:
- Once a party is over, w, [ and ] do nothing. Each party opens on the remarks, with no servings.
- Giving up is followed by a new cake for the same party. The seventh party repeats with new cakes.
- Nothing is saved between games.

The terminal:
- The key that closes the help, or says no to a question, does nothing else, even if it's q. Any key
  will do, except Ctrl-C, Ctrl-L and Ctrl-Z, which always interrupt, redraw and suspend.
- The mouse is captured, and does nothing.
- While the window is too small, the party waits, and only quitting works. It doesn't ask first.
