# Reviews

## 2027-01-07, a second review of the same code
No bug found. This one looked where the review below didn't.

### For the owner to decide
Nothing new. Of the two gaps below, the first is still open. The second is settled: the ticket "Take
the prompt's own words" says not to detect `train s >> s`, and asks only for README.md's warning.

### What was tried
- **Training itself.** A separate trainer, in whole numbers and one deal at a time, gave the same
  saves byte for byte: 5,000 iterations under the default rules, and 50 to 500 under 21 others.
- **Old and extreme saves.** It also matched 35 resumes: across changes in the rate of fading, up to
  iteration 2^63 - 1, from a real save of 2,120,000, and with totals at and over the fast version's
  limits. Saves with a right checksum but a number out of range were refused and left alone.
- **Other builds.** The release, a development build, and a run under valgrind gave the same player.
  So did saves passed to and from the builds before tuning, house rules and the last word. The first
  two refuse a house save and leave it alone. In 300 random evenings, only the last word differed
  from the latter two builds. Still only one x86-64 machine was used.
- **The deck and the dice.** Over 106,000 hands with each size of deck, every deal came up, and about
  equally often. An untrained cardsharp's moves and talk showed no link with any of the three cards,
  nor one hand with the next. The first hands of 10,000 seeds in a row were as even. One of the 77
  figures was 3.5 standard deviations out, and didn't recur with more hands or other seeds.
- **The trend.** Under 64 rules at the edges of the ante, bets, deck and knock, the perfect opponent's
  figure never rose from one report to the next, up to 2,000 iterations. It stayed level up to
  5,980,000 under the default rules, and 1,080,000 under `--cards 6 --bets 20,20,20`.
- **Failures while saving.** Errors injected into opening, reading, writing, syncing and renaming left
  the old save or the new one, and "Saved" was only printed for the new one. Ctrl-C, three other
  signals and too few file handles lost no save. A run that's suspended while it saves holds up a
  second, which says why, and both then finish. A save keeps its permissions. Names of 255 bytes or
  that aren't UTF-8 work, and pipes and devices are never written over.
- **A closed pipe.** `train s -n 50000 | head -1` ends at its next report, with 141 and a whole save
  of 10 iterations. NOTES.md's exit code of 101 doesn't cover that case.
- **A crowded machine.** Sixteen variants at once took 6 s. Beside eight busy loops, 50,000 iterations
  took 8 s. The slowest was sixteen at once with `--threads 121` on a busy machine, at 44 s.
- **The terminal.** Ctrl-C, Ctrl-D in the middle of a reply, an arrow key and pasted replies.

## 2027-01-07, after the last word about bluffs
No bug found.

### For the owner to decide
Both are gaps that README.md or NOTES.md names.

1. **The last word leaves out every bluff in a hand that ends in a fold,** though the ticket counts
   them. After `train s`, give `play s --seed 27` the replies `c`, `c`, `b`, `q`. You bet the last
   round with an 11, the worst pour for a tankard of 9, and the cardsharp folds. By the ticket it
   should end with "0 bluffs from me and 1 from you", but it says nothing. Over 4,348 hands of random
   replies, it said 113 and 291, where the ticket's counts were 213 and 603. So about half go
   uncounted, and nothing at the table says so. Counting them would tell of unshown pours, against
   rules 4 and 9. This is the open question in NOTES.md.
2. **Sending the report into the save ruins the save.** After `train s`, `train s -n 2000 >> s` adds
   74 bytes of its report to the file, and exits with 1. From then on the save is refused as damaged,
   unless you know to cut those bytes off. README.md warns of it, but rule 7 says that a wrong file
   name loses nothing. With `> s`, the shell empties the file before the program starts.

### What was tried
- **Figures.** A separate model read 33 saves, with every size of deck and stakes up to the highest.
  Its best response and its walk through every hand matched all four figures of `balance`.
- **The table.** That model refereed 154,466 hands of random replies. Every offer, pot, payment, score
  and last word was right by NOTES.md, and the cardsharp's moves came up as often as their chances.
  Also: a real terminal, binary input, a 300 MB reply, the program's own output as its input, and an
  evening of 837,115 hands.
- **The same player.** Nine thread counts up to 2^63 - 1, and 24 random house rules, each with a
  resume. The saves didn't differ. Only one x86-64 machine was used.
- **Long training.** 3,000,000 iterations under the default rules, and 40,000 under six others. The
  perfect opponent's figure fell and then levelled off. On a busy machine 50,000 took 7 s.
- **Saves.** Six runs at once, four with different rules, 40 kills, and a save that was replaced or
  removed during a run. Links, a folder, odd names, and files that were empty, cut short or doubled.
  A limit on file size, and a closed or full standard output. None of those lost a save.
- **Options.** The edges of the house rules, and malformed lists and numbers.
