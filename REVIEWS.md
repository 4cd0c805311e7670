# Reviews

## 2027-01-06, at 0b0e709

No bug was found.

What was tried, on the built program in a terminal:
- 420 parties, 20 for each party and each `--smallest`, in windows from 80 by 24 to 200 by 60. A
  separate model read the screen and checked the cuts and plates after random slides, swaps, [, ] and
  u, the remarks and notebook at 2,935 servings, 3,941 worksheets, and the answer and worths shown on
  giving up. Each party was won with a fair answer, earned the right stars and kept its Min at the next.
- The same keys in the build from before `--smallest`, and in this one with no option and with
  `--smallest 1`, at each party and through new cakes. The screens in play were the same.
- 100 new cakes for each party at Min 2 and at Min 3. The slowest took half a second.
- Enter held down, also through a win; q at the help and at the question; pasted text, the mouse,
  capitals, control keys and 70,000 random keys; windows from 1 by 1 to 1000 by 300 and back in the
  middle of a party; SIGINT, SIGTERM and SIGHUP; bad and extreme options; and no terminal.

For the owner to decide. Each of these is as NOTES.md or README.md says:
- q quits at once, and nothing is saved. It's next to w, 1 and Tab, so one slip loses the party and
  all the stars, whereas giving up asks first. Should q ask too?
- Serving an earlier serving again costs a serving. With `--party 2 --seed 11`, the keys Enter, ←,
  Enter, [ and Enter make Servings 3, though the cuts and plates are those of serving 1. A player
  who presses Enter just to leave the past could lose a star by it. Should that be free?
- At Min 3, a cake may have just one set of cuts that wins, and par is the same. With `--seed 7`,
  that was so for 10 of 40 cakes at Tea for Two, and 6 of 40 at both Sunday Lunch and the wedding.
  Without the option, those have at least 2, 8 and 15. Is that much harder a cake all right?

## 2027-01-06, at 881b376

No bug was found. This review looked where the one above didn't.

What was tried, on the built program, mostly in tmux:
- 400 cakes, across all seven parties, in windows 80 to 140 wide and 24 to 52 high. Each was read as
  it opened, with one piece as large as it can be and the rest single slices, and after giving up. The
  drawn toppings matched the notebook's counts, no guest hid another, and the worksheet's opening
  ranges for those lopsided cuts were right and didn't run together.
- The same 400 at Min 2 and Min 3, against a separate search. A seed's first cake was passed over
  just when it had no fair answer under the rule: 15 times at Min 2, and 132 at Min 3.
- One game of 12 wins, from Tea for Two through six weddings; a wedding of 5,000 servings, which took
  about 2 ms a serving and 7 MB at the end; and three minutes of confetti, with no growth in memory.
- Ctrl-Z, `fg` and Ctrl-L at the remarks, the worksheet, the help, the question and the answer; `bg`,
  a resize and `kill` while suspended; keys in too small a window at the help and the question; and
  closing the terminal, with and without SIGHUP ignored.
- Arrows in application mode and a byte at a time, the keypad's Enter, CR LF, function keys, Ctrl-S,
  letters outside ASCII, and the same keys at once and one by one.
- `NO_COLOR`, `LC_ALL=C` and several values of `TERM`, comparing the text but not the colors;
  redirected input or output; and `--smallest` given twice, empty or with no value.

For the owner to decide:
- Looking back throws away cuts that haven't been served. With `--party 2 --seed 11`, the keys Enter,
  →, Enter and → make the sizes 6, 2, 4. After [ and u they're 5, 3, 4, and the change has to be made
  again. That's as NOTES.md says. A slow link can do it unasked: if an arrow's first byte comes more
  than 50 ms before the rest, the arrow acts as [. Should the game keep those cuts to come back to?
- `--help` says that `--seed` bakes "the same cakes as another game with this seed". That holds only
  if both games start at the same party and give up at the same places. With `--seed 11`, winning the
  first Tea for Two leads to one Sunday Lunch. Giving up once before winning leads to a different one,
  and so does `--party 2`. Should two players who share a seed get the same cake at each party?
- A guest can be content with a piece that's worth less than nothing. With `--seed 42`, the keys g
  and y show Grandpa smiling at a piece worth -7, since the other is worth -8. That's fair by
  SPEC.md, and it was 1 of the 400 answers shown without `--smallest`. Is it all right?
