# Reviews

## 2027-01-07, after the last word about bluffs
No bug found.

### For the owner to decide
Both are gaps that README.md or NOTES.md names.

1. **The last word leaves out every bluff in a hand that ends in a fold,** though the ticket counts
   them. After `train s`, give `play s --seed 27` the replies `c`, `c`, `b`, `q`. You bet the last
   round with an 11, the worst pour for a tankard of 9, and the cardsharp folds. By the ticket it
   should end with "0 bluffs from me and 1 from you", but it says nothing. Over 4,348 hands of random
   replies, it said 113 and 291, where the ticket's counts were 213 and 603. So about half go
   uncounted, and nothing at the table says so. Counting them would tell of unshown pours, against
   rules 4 and 9. This is the open question in NOTES.md.
2. **Sending the report into the save ruins the save.** After `train s`, `train s -n 2000 >> s` adds
   74 bytes of its report to the file, and exits with 1. From then on the save is refused as damaged,
   unless you know to cut those bytes off. README.md warns of it, but rule 7 says that a wrong file
   name loses nothing. With `> s`, the shell empties the file before the program starts.

### What was tried
- **Figures.** A separate model read 33 saves, with every size of deck and stakes up to the highest.
  Its best response and its walk through every hand matched all four figures of `balance`.
- **The table.** That model refereed 154,466 hands of random replies. Every offer, pot, payment, score
  and last word was right by NOTES.md, and the cardsharp's moves came up as often as their chances.
  Also: a real terminal, binary input, a 300 MB reply, the program's own output as its input, and an
  evening of 837,115 hands.
- **The same player.** Nine thread counts up to 2^63 - 1, and 24 random house rules, each with a
  resume. The saves didn't differ. Only one x86-64 machine was used.
- **Long training.** 3,000,000 iterations under the default rules, and 40,000 under six others. The
  perfect opponent's figure fell and then levelled off. On a busy machine 50,000 took 7 s.
- **Saves.** Six runs at once, four with different rules, 40 kills, and a save that was replaced or
  removed during a run. Links, a folder, odd names, and files that were empty, cut short or doubled.
  A limit on file size, and a closed or full standard output. None of those lost a save.
- **Options.** The edges of the house rules, and malformed lists and numbers.
