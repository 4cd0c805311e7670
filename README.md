# Cake Without Envy

This is a puzzle for the terminal. You slice an unevenly topped cake for a family with secret tastes,
so that nobody wants another plate. Each time that you serve it, every guest says whether they're
content and drops a clue. The aim is to leave nobody envious in as few servings as you can. Seven
parties lead from tea for two to a wedding with five guests and six toppings.

## A first party

You need Stet, and a terminal of at least 80 columns by 24 rows. Run these in the project's folder:

    stet build
    tmp/main --seed 11

The cake is cut in half, with the left piece for Grandpa and the right one for Mia. **Press Enter** to
serve it, and hear what they think:

    Serving 1 of 1. The guests say:                                ░░░  ≈   ◆   ▲
    1 Grandpa Hmph. I'd rather have Mia's.                   taste +1  +5   ?   ?
    ✗ envious It has more frosting. I love it!               plate ×5  ×1  ×5  ×2
    2 Mia     Yay! I don't even want Grandpa's!              taste +1   ?   ?  +5
    ✓ content Mine has more lemon. I love it!                plate ×5  ×4  ×2  ×4

Your notebook, on the right, has the tastes that you've learned and counts what's on each plate.
Grandpa loves frosting (≈), and the slice just past the cut has frosting but none of Mia's lemon (▲).
**Press →** to give him that slice, and **press Enter** again. You've won, and the game shows what each
piece was worth to each guest, with their own in brackets:

    Piece:    Grandpa Mia                                          ░░░  ≈   ◆   ▲
    1 Grandpa [15]     2                                     taste +1  +5   0  -3
      values  ▀▀▀▀▀▀  ▀                                      plate ×6  ×3  ×5  ×2
    2 Mia      7      [18]                                   taste +1  -3   0  +5
      values  ▀▀▀     ▀▀▀▀▀▀                                 plate ×4  ×2  ×2  ×4
    ░░░ cake  ≈  frosting  ◆  nuts  ▲  lemon
    ★★★ No envy, in 2 servings! Everyone tucks in.

Press n to go on to Sunday Lunch, or q and then y to quit.

## How to play

| Key | What it does |
|-|-|
| ↑ ↓, Tab, or k j | Choose a piece. |
| ← →, or h l | Slide the knife beside that piece. |
| 1 to 5 | Hand the piece to that guest, who swaps with its holder. |
| Enter or Space | Serve the cake. |
| w | Switch between the remarks and the worksheet. |
| [ ] | Bring back an earlier or a later serving, with its cuts, plates and remarks. |
| u | Go back to the latest serving. |
| g, then y | Give up, and see a fair answer. |
| n | Go on, once the party is over. |
| ? | Show the help. |
| q | Quit. If you have stars, or the party in play has had a serving, it asks for a y first. |

**Tastes.** Each slice of cake is worth 1 to everyone. Each topping adds 5 for a guest who loves it, 2
if they like it, 0 if they don't care and -3 if they hate it. Every guest loves exactly one of the
cake's toppings, and no two guests have all the same tastes. A guest is envious if another piece is
worth more to them than their own, and a serving is fair if nobody is.

**Winning.** A party opens with nearly equal pieces, handed out in order. Those cuts are never fair,
whoever gets which piece. Any fair serving wins, and only a win leads to the next party. The top line
shows par, which is a good number of servings. A win earns three stars within par, two within twice
par, and otherwise one. Giving up earns none.

**The worksheet** does the sums for free. Only w opens it, and w or serving shuts it. For each guest it
has the least and the most that each piece could be worth, as in `-8..18`, with their own piece in
brackets. Its verdict is "content" or "envious" if they'd be so with all the tastes that they could
have, and otherwise "unsure". Those are the tastes that love just one topping, agree with the notebook,
and would have made the guest content or envious at every serving, as they said, with any plate that
they asked for among the best.

**Looking back** is free too. When [, ] or u replaces cuts and plates that you haven't served at this
party, they're kept as your draft, in place of any older one. With the latest serving in view and
unchanged, ] lays the draft out again. A serving that counts drops it, and so does the end of the party.

On a slow link, an arrow can arrive as an Esc and then a [ and a letter. So a [ does nothing just after
an Esc that closed neither the help nor a question. Such an arrow is lost, and other keys that arrive
in parts may still be misread.

## Options

With no options, `tmp/main` starts at the first party, with cakes chosen at random.

- `--party N` starts at that party, from 1 to 7.
- `--seed N` chooses the cakes. Games with the same `--seed` and `--smallest` get the same cakes and
  tastes at each party, in the same order, wherever they start and however often they give up.
- `--smallest N` is the fewest slices that a piece may have, for the whole game. It's 1 by default, and
  the top line shows "Min 2" or "Min 3" for the others. A slide that would leave a smaller piece does
  nothing. A cake that can't be shared fairly under that rule is passed over, so a seed may give other
  cakes than it does without the option.

## What's proved, and what's only tested

`stet prove` shows that these hold in every game:

- Worths, envy, wins and stars follow the rules above, and so do the opening cuts and the guests' loves.
- The whole cake is served, each guest has one piece, and no piece is ever too small.
- The cake and the tastes never change during a party.
- Every clue is true, and the notebook has just the tastes that clues have named.
- The worksheet is never wrong, and says exactly what's described above.
- Until a party is over, the screen is told no secret that the guests haven't given away.
- The moves, the draft, giving up and quitting work as described. Only serving costs a serving or gets
  a clue, and after looking back you can always return to what you had.
- The keys can make any cuts and plates that have no piece too small, so they can make any such fair
  answer and win with it.

The proofs start once a key has been read, and stop before anything is drawn. They assume that the game
doesn't crash or hang. The moves and the worksheet's sums are proved not to crash, but baking a cake,
starting the next party and drawing are not.

That a cake has a fair answer with no piece too small is checked each time that one is baked. No party
starts without one, but it's only tested that baking finishes.

`stet test --scripts` tries the rest, on examples and on generated games. These are only tested:

- The screen shows the right picture, words and numbers, and gives away no secret. The proof wouldn't
  notice if a later change handed it a secret in a new way, or peeked by playing a copy of the game.
- Nothing is lost in its background on a terminal with 16 colors. Colors aren't otherwise checked.
- A guest prefers to mention a taste that isn't in your notebook yet. Their choice is proved, but not
  that it's your notebook that they go by.
- Each letter and symbol stands for the right move, quitting ends the program, and Shift, Ctrl, Alt,
  slow links, small windows and the options are handled properly.
- A seed always gives the same cakes, and each has its party's toppings, likes and hates.
- A simulated player who knows only the notebook wins every kind of party, within par on average.
