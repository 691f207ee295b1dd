# Notes

## Open questions
- The spec doesn't say whether both seats learn in one iteration. Here they take turns: the first
  seat learns in odd iterations and the second in even ones, each against the whole frozen strategy.

## Rules that must always hold
1. I get the same player, byte for byte, on any machine and with any number of threads.
2. Stopping and resuming gives me the same player as training straight through.
3. No sum overflows, however long I train.
4. The cardsharp never peeks. What it does and says depends only on its own card and on what the
   whole table has seen.
5. It only makes legal moves, and their chances add up to exactly one.
6. The figure for a perfect opponent's winnings is honest, and it trends down with training.
7. Training never costs me a save: a crash, a second run or a wrong file name loses nothing that
   was saved.
