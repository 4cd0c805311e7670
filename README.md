# Cake Without Envy

A terminal puzzle. Slice an unevenly topped cake for a family with secret tastes, so that nobody
wants another plate. At each trial serving, every guest says whether they're content and drops a
clue, which goes in your notebook. Win in as few servings as you can, and see what every piece was
worth to everyone. Seven parties lead from tea for two to a wedding with five guests and six toppings.

## Playing

It needs a terminal of at least 80 by 24.

    stet build
    tmp/main                        # start at the first party
    tmp/main --party 2 --seed 11    # choose the party, and get the same cake each time
    tmp/main --smallest 2           # no slivers: every piece has at least 2 slices

Games with the same `--seed` and `--smallest` get the same cakes and tastes at each party, in the same
order, wherever they start and however often they give up.

`--smallest` is the fewest slices that a piece may have: 1, 2 or 3, and 1 by default. It lasts for
the whole game, and the top line shows "Min 2" or "Min 3". A slide that would leave a smaller piece
does nothing. A cake that can't be shared fairly under that rule is passed over, so a seed may give
other cakes than it does without the option.

| Key | What it does |
|-|-|
| ↑ ↓, Tab, or k j | Choose a piece |
| ← →, or h l | Slide the knife beside that piece |
| 1 to 5 | Hand the piece to that guest, who swaps with its holder |
| Enter or Space | Serve |
| w | Switch between the remarks and the worksheet |
| [ ] | Bring back an earlier or a later serving, with its cuts, plates and remarks. After the latest comes your draft |
| u | Go back to the latest serving |
| g, then y | Give up, and see a fair answer |
| n | Go on, once the party is over |
| ? | Help |
| q | Quit. If you have stars, or the party in play has had a serving, it asks for a y first |

When [, ] or u replaces cuts and plates that you haven't served at this party, they're kept as your
draft, in place of any older one. With the latest serving in view and unchanged, ] lays the draft out
again. A serving that counts drops it, and so does the end of the party.

On a slow link, an arrow can arrive as an Esc and then a [ and a letter. So a [ does nothing just after
an Esc that closed neither the help nor a question. Such an arrow is lost, and other keys that arrive
in parts may still be misread.

Each slice of cake is worth 1 to everyone. Each topping adds 5 for a guest who loves it, 2 if they
like it, 0 if they don't care and -3 if they hate it.

The worksheet does the sums. For each guest it has the least and the most that each piece could be
worth, as in `-8..18`, with their own piece in brackets. Its verdict is "content" or "envious" if
they'd be so with all the tastes that they could have, and otherwise "unsure". Those are the tastes
that love just one topping, agree with the notebook, and would have made the guest content or
envious at every serving, as they said, with any plate that they asked for among the best. The
worksheet and looking back are both free.

## What's proved

Envy and winning:
- A piece is worth just what the points above add up to.
- A guest is envious exactly when another piece is worth more to them, and then names the best one.
- A serving wins exactly when nobody is envious.
- The whole cake is served, and each guest has one piece of their own.
- No piece has fewer slices than the game's minimum, which never changes. That holds in every party,
  in earlier servings, in the draft and in the answer shown on giving up.
- The cake and the tastes never change during a party, and no action replaces a party in play.

Clues and secrets:
- Every clue, and every taste in the notebook, is true.
- A clue never names a taste that counts against the plate that the guest would take.
- A guest gives away a secret taste if one speaks for that plate, and otherwise says what matters
  most. That choice is proved, given a list of the tastes that are already known. That the game uses
  your notebook as the list is only tested.
- A taste is in the notebook once a clue has named it, and no sooner. New clues always cost a serving.
- Until a party is over, the screen learns nothing about the tastes or the answer except through the
  guests' remarks. That's proved of each question that the screen's code may ask the game, and the
  compiler refuses any other. Two other kinds of leak are left to tests: a secret put in a new public
  field, and the code that reads the keys playing a copy of the game to peek.

The worksheet:
- Each true worth lies within its range, and a guest marked "content" or "envious" is so when served.
- The possible tastes are exactly those described above. Each range runs from the least to the most
  that they give, and the verdict is "unsure" only if they disagree.
- It's the same for any two parties with the same cake, cuts, plates, draft and remarks, whatever
  their secrets.

Keys:
- Sliding, choosing, handing over, looking back, undoing and serving do what the table says, and
  nothing else to the party. A slide is stopped just when it would leave too small a piece.
  Serving the same plates twice running counts once.
- Nothing but serving costs a serving or gets a clue, and earlier servings stay as they were.
- The draft is kept, laid out and dropped just as described above. After any run of [, ], u and w,
  the keys can bring back the cuts and plates that you had, without a serving.
- In play, only w opens the worksheet, and only w and serving shut it. Each party opens with it shut.
- From any position in play, the arrows, the digits and Enter can make any fair answer that has no
  piece too small, and win with it.
- Giving up needs a yes, lays out a fair answer and earns no stars. Only a win leads to the next
  party, and it earns three stars within par, two within twice par, and otherwise one.
- Quitting needs a yes just when you have stars, or the party in play has had a serving. Ctrl-C, and
  q in too small a window, never ask, which is only tested.

Cakes:
- A party opens with nearly equal pieces, handed out in order. Those cuts are never fair, whoever
  gets which piece.
- Each guest loves exactly one of the cake's toppings, and no two have all the same tastes.

The proofs start at a key that has been read, and stop at what's handed to the drawing code. They
assume that the game doesn't crash or hang. Choosing, sliding, handing over, looking back, undoing,
serving, giving up and working out the worksheet are proved not to crash. For baking, starting the
next party and drawing, that's only tested.

## What's checked at run time

Every cake has a fair answer with no piece too small. A search finds one, and it's checked each time
a cake is baked. It's proved that no party starts without one, and that the search misses no fair
cuts, but only tested that baking finishes.

## What's only tested

- The words. Every line of a guest's remark is compared with one that's written out in a test.
- The screen. Tests read it as a player would, through long parties at several sizes, and check the
  dishes, the knife, the faces, the remarks, the notebook and the final worths against the cake.
  No cell or color changes when a secret taste does, and on a terminal with 16 colors nothing has
  the hue of its background. Colors aren't otherwise checked.
- How the worksheet, earlier servings and the offer of a draft are drawn. Tests compare the worksheet
  on the screen with a slow model's, including the widest ranges at 80 by 24, and run the built game
  through 500 servings.
- Reading the keys, with or without Shift, Ctrl or Alt, what the letters, [, ], Tab and Space stand
  for, the [ after an Esc, that quitting ends the program, small windows and the command line.
- That `--smallest` reaches the game and shows on the top line, and that without it a seed bakes the
  cakes that it always has for the party that a game starts at.
- That a party's cakes are the same however you reach it, on generated seeds and routes.
- That a cake has its party's toppings, likes and hates.
- A simulated player who knows only the notebook wins every kind of party, within par on average,
  at each `--smallest`.
