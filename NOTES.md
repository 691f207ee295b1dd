# Notes

## Rules that must always hold
Each of these holds under all house rules, up to the highest stakes.

1. I get the same player, byte for byte, on any machine and with any number of threads, and whether
   I train straight through or stop and resume.
2. No sum overflows, however long I train.
3. The cardsharp never peeks, and never gives a card away. What it does and says depends only on its
   own card and on what the whole table has seen. Over a whole evening, the last word included, a
   card that was never shown is never printed for someone who didn't hold it, and changes nothing
   that the cardsharp does or says, except for its own card through its moves.
4. It only makes legal moves, and their chances add up to exactly one.
5. The figure for a perfect opponent's winnings is honest, and it trends down with training.
6. Training never costs me a save: a crash, a second run or a wrong file name loses nothing that
   was saved. A file that's damaged or isn't a save is never replaced.
7. A save is only ever trained, measured and played by the rules that it was started with.
8. Whatever the prompt offers, I can type back, and no reply stakes an amount other than the one
   that I typed.
9. The seats alternate all evening, and I speak first in the first hand.
10. The cardsharp never counts a bluff that wasn't made, or gives one of us the other's.

## Other rules
### The command line
- The exit code is 1 if a file can't be used, and 2 for a wrong command line.
- A training whose report goes to a closed pipe, as in `train s -n 50000 | head -1`, stops at its
  next report with 141, and leaves a whole save. One that can't write its report for any other
  reason still saves, says so, and exits with 101.
- A command line is judged by itself before the save is read, and exits with 2 if it couldn't start
  a new save. So `--cards 8 --knock 4,7` always exits with 2.
- On resuming, an option that's left out takes the save's value. One that differs, even a default,
  is refused before any report, with the save's rules. That comes before the check of `--iterations`.
  So `--knock 4,7` alone, on an eight-card save, exits with 1.
- `--iterations` is the total, and not how many more. Asking for fewer than a save has had is
  refused, and asking for as many just reports on it.

### Saves
- Training saves at each line of its report: after 10, 20, 50 and so on up to 10,000 iterations, at
  every 20,000, and at the end. An interrupted run loses only what came after its last save.
- Of two runs on one save under the same rules, the one that's further on is kept. A run that finds
  the save already past its own target stops with an error.
- Of two runs that start one save under different rules, the first to save keeps it. The other stops
  when it comes to save, with the save's rules in its error, and may have begun its report by then.
  A run with no options that finds no save has started under the default rules.
- The default rules aren't written in a save, whether or not they were spelled out, and a save that
  names no rules has those.
- A change to the game, other than by house rules, or to training needs a new number in the headers
  in src/save.stet, so that older saves are refused.

### Training and its figures
- The seats take turns to learn: the first in odd iterations and the second in even ones, each
  against the whole frozen strategy.
- The average strategy favors recent iterations, and old totals fade a little as new ones are added.
- `--threads` sets how many shares the deals are divided into. In the fast version, 5 to 10 give
  four shares and more than 11 give eleven, as the others would be no faster. The plain version can
  use up to 121. No more of them run at once than there are cores.
- A save whose totals are far larger than training makes, or are for moves, cards or clues that
  can't be, is trained by the plain version, which is about twelve times slower.
- The perfect opponent's figure is the average over both seats.
- In `balance`, a bet and a raise in the same last round count as two. Figures are rounded to the
  nearest, and a zero has no minus sign, in training's report too.

### At the table
- Coins are only a score, so nobody runs out. A hand that you leave, by `q` or the end of input,
  doesn't count.
- A move is typed as its first letter, its word, or its whole offer as the present prompt prints it,
  such as `raise to 4`. Capitals and blanks at either end are ignored, and a run of spaces or tabs
  between words counts as one space. Any other reply with an amount, such as `raise 4` or `c 2`,
  gets "Pick one of those moves" and the same prompt again, and changes nothing.
- A hand that ends in a fold is never shown, and nor is one that you leave.
- A boast names a card of the house's deck that wins more than half of the showdowns that the clue
  allows. It's made up from the clue, so it's only the cardsharp's own card by accident.
- The last word comes whether you leave by `q` or by the end of input, and both of you can bluff in
  one hand.
