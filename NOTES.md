# Notes

## Open questions
- Should the last word count bluffs in hands that end in a fold? The ticket counts them, but rules 4
  and 9 forbid it, since those pours are never shown. After one such hand, "1 bluff from me" would
  give away the cardsharp's pour, and "1 from you" would mean that it had looked at yours. For now
  the rules win, and only showdowns count. So a bluff that works is never counted, and the counts run
  lower than `balance` suggests. Counting them all needs an exception to both rules for that line.

## Rules that must always hold
Each of these holds under all house rules, up to the highest stakes.

1. I get the same player, byte for byte, on any machine and with any number of threads.
2. Stopping and resuming gives me the same player as training straight through.
3. No sum overflows, however long I train.
4. The cardsharp never peeks. What it does and says depends only on its own card and on what the
   whole table has seen.
5. It only makes legal moves, and their chances add up to exactly one.
6. The figure for a perfect opponent's winnings is honest, and it trends down with training.
7. Training never costs me a save: a crash, a second run or a wrong file name loses nothing that
   was saved.
8. Whatever the prompt offers, I can type back, and no reply stakes an amount other than the one
   that I typed.
9. Over a whole evening, a card that was never shown is never printed for someone who didn't hold
   it, and changes nothing that the cardsharp does or says, except for its own card through its
   moves.
10. The seats alternate all evening.
11. A save is only ever trained, measured and played by the rules that it was started with.
12. The cardsharp never counts a bluff that wasn't made, or gives one of us the other's.
13. Counting bluffs changes nothing that's printed before the last word.

## Other rules
- House rules are 6 to 11 cards, an ante of 1 to 10, three bets of 1 to 20, and a knock that leaves
  each size at least two cards. By default, small and large each get a third of the deck, rounded to
  the nearest.
- A command line is judged by itself before the save is read, and exits with 2 if it couldn't start
  a new save. So `--cards 8 --knock 4,7` always exits with 2.
- On resuming, an option that's left out takes the save's value. One that differs, even a default,
  is refused before any report, with the save's rules. That comes before the check of `--iterations`.
  So `--knock 4,7` alone, on an eight-card save, exits with 1.
- Saves from before house rules have the default rules. Those rules, spelled out or not, give the
  same files as they did then.
- `balance` counts every deal and every way to play it, and samples nothing. A bet and a raise in the
  same last round count as two, and a pour that beats exactly half of the other cards isn't a bluff.
  Figures are rounded to the nearest, and a zero has no minus sign, in training's report too.
- A boast names a card of the house's deck that wins more than half of the showdowns that the clue
  allows.
- `--iterations` is the total, and not how many more. Asking for fewer than a save has had is
  refused, and asking for as many just reports on it.
- Training saves at each line of its report: after 10, 20, 50 and so on up to 10,000 iterations, at
  every 20,000, and at the end. An interrupted run loses only what came after its last save.
- Training never replaces a file that's damaged or isn't a save. To start again, remove the file.
- Of two runs on one save under the same rules, the one that's further on is kept. A run that finds
  the save already past its own target stops with an error.
- Of two runs that start one save under different rules, the first to save keeps it. The other stops
  when it comes to save, with the save's rules in its error, and may have begun its report by then.
  A run with no options that finds no save has started under the default rules.
- A change to the game, other than by house rules, or to training needs a new number in the header
  in src/save.stet, so that older saves are refused.
- The seats take turns to learn: the first in odd iterations and the second in even ones, each
  against the whole frozen strategy.
- The average strategy favors recent iterations, and old totals fade a little as new ones are added.
- `--threads` sets how many shares the deals are divided into, except that 5 to 10 give four shares
  and more than 11 give eleven, as the others would be no faster. No more of them run at once than
  there are cores.
- A save whose totals are far larger than training makes, or are for moves, cards or clues that
  can't be, trains to the same player as ever, but about twelve times more slowly. It can use up to
  121 shares. The same goes for every training on a processor without AVX2, or under rules other
  than the default ones.
- The perfect opponent's figure is the average over both seats.
- At the table you speak first in the first hand. Coins are only a score, so nobody runs out. A hand
  that you leave, by `q` or the end of input, doesn't count.
- A move is typed as its first letter, its word, or its whole offer as the present prompt prints it,
  such as `raise to 4`. Capitals and blanks at either end are ignored, and a run of spaces or tabs
  between words counts as one space. Any other reply with an amount, such as `raise 4` or `c 2`,
  gets "Pick one of those moves" and the same prompt again, and changes nothing.
- A hand that ends in a fold is never shown, and nor is one that you leave. The card that a boast
  names is made up from the clue, so it's only the cardsharp's own by accident.
- When you leave, by `q` or the end of input, the cardsharp has the last word: "By my count, that's
  2 bluffs from me and 1 from you." It says nothing if both counts are 0. A bluff is what `balance`
  calls one, and both of you can bluff in one hand, but only hands that end in a showdown count.
- The exit code is 1 if a file can't be used, and 2 for a wrong command line. A training that can't
  write its report still saves, says so, and exits with 101.
