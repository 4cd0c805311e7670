# Cake Without Envy

A terminal puzzle. Slice an unevenly topped cake for a family with secret tastes, so that nobody
wants another plate. At each trial serving, every guest says whether they're content and drops a
clue, which goes in your notebook. Win in as few servings as you can, and see what every piece was
worth to everyone. Seven parties lead from tea for two to a wedding with five guests and six toppings.

## Playing

It needs a terminal of at least 80 by 24.

    stet build
    tmp/main                        # start at the first party
    tmp/main --party 2 --seed 11    # choose the party, and get the same cake each time

| Key | What it does |
|-|-|
| ↑ ↓, Tab, or k j | Choose a piece |
| ← →, or h l | Slide the knife beside that piece |
| 1 to 5 | Hand the piece to that guest, who swaps with its holder |
| Enter or Space | Serve |
| u | Go back to the last serving |
| g, then y | Give up, and see a fair answer |
| n | Go on, once the party is over |
| ? | Help |
| q | Quit |

Each slice of cake is worth 1 to everyone. Each topping adds 5 for a guest who loves it, 2 if they
like it, 0 if they don't care and -3 if they hate it.

## What's proved

- A guest is envious exactly when another piece is worth more to them, and names such a piece.
- A serving wins exactly when nobody is envious.
- Every clue, and every taste in the notebook, is true.
- The cake and the tastes never change during a party.
- The whole cake is served, and each guest has one piece of their own.
- The cuts never get stuck: wherever you want them, one can always be slid closer. Any piece can be
  handed to any guest.

These take a piece's worth and its count of toppings as given, and don't rule out a panic.

## What's checked at run time

Every cake has a fair answer. A search finds one, and it's checked each time a cake is baked. It's
proved that no party starts without one, but only tested that baking finishes.

## What's only tested

Adding up a piece's worth (against a separate model), the words that clues are put into, the keys,
the screen, that the screen keeps tastes secret, and the stars. A simulated player who knows only
the notebook wins every kind of party, within par on average.
