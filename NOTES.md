# Notes

## Open questions
- May a guest be handed an empty plate? The spec doesn't say. Here every piece has at least one slice.

## Rules that must always hold
1. Every cake has a fair answer, and I can reach it with the keys.
2. Any fair serving wins, and no other does.
3. A guest is envious exactly when another piece is worth more to them. A tie isn't envy.
4. Nobody's tastes change during a party, and nor does the cake.
5. Every clue is true.
6. Tastes are secret until the party is over, apart from what the clues have told me.
7. The whole cake is served, and each guest gets one piece of their own.
