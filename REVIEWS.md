# Reviews

## 2027-01-06, at 0b0e709

No bug was found.

What was tried, on the built program in a terminal:
- 420 parties, 20 for each party and each `--smallest`, in windows from 80 by 24 to 200 by 60. A
  separate model read the screen and checked the cuts and plates after random slides, swaps, [, ] and
  u, the remarks and notebook at 2,935 servings, 3,941 worksheets, and the answer and worths shown on
  giving up. Each party was won with a fair answer, earned the right stars and kept its Min at the next.
- The same keys in the build from before `--smallest`, and in this one with no option and with
  `--smallest 1`, at each party and through new cakes. The screens in play were the same.
- 100 new cakes for each party at Min 2 and at Min 3. The slowest took half a second.
- Enter held down, also through a win; q at the help and at the question; pasted text, the mouse,
  capitals, control keys and 70,000 random keys; windows from 1 by 1 to 1000 by 300 and back in the
  middle of a party; SIGINT, SIGTERM and SIGHUP; bad and extreme options; and no terminal.

For the owner to decide. Each of these is as NOTES.md or README.md says:
- q quits at once, and nothing is saved. It's next to w, 1 and Tab, so one slip loses the party and
  all the stars, whereas giving up asks first. Should q ask too?
- Serving an earlier serving again costs a serving. With `--party 2 --seed 11`, the keys Enter, ←,
  Enter, [ and Enter make Servings 3, though the cuts and plates are those of serving 1. A player
  who presses Enter just to leave the past could lose a star by it. Should that be free?
- At Min 3, a cake may have just one set of cuts that wins, and par is the same. With `--seed 7`,
  that was so for 10 of 40 cakes at Tea for Two, and 6 of 40 at both Sunday Lunch and the wedding.
  Without the option, those have at least 2, 8 and 15. Is that much harder a cake all right?
