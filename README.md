# The Repeatable Tavern Cardsharp

A command that learns Brim, an invented bluffing game, by counterfactual regret minimisation. It
trains the identical player on any machine and any number of threads, and then deals you in.

    stet build -o tmp/cardsharp
    tmp/cardsharp rules
    tmp/cardsharp train tmp/sharp.save                        # 1,000 iterations
    tmp/cardsharp train tmp/sharp.save -n 5000 --threads 3    # resumes, up to 5,000 in all
    tmp/cardsharp play tmp/sharp.save                         # --seed N repeats an evening

In Brim, each player holds a *pour* from 1 to 11, and a third card, face down, is the *tankard*. The
bigger pour wins unless it spills. There are 990 deals and three rounds of betting, and more is
revealed about the tankard before each of the last two.

Training reports how many coins a hand a perfect opponent would win, where the ante is 1 coin:

| Iterations | 0 | 10 | 100 | 1,000 | 10,000 |
|-|-|-|-|-|-|
| Coins a hand | 2.87791 | 1.75353 | 0.07260 | 0.00236 | 0.00014 |

It levels off at about 0.0001, as chances are kept in steps of 1/65,536. A thousand iterations took
about 0.55 s on one core and 0.35 s on four, and should give the fingerprint `58701d2717952abb`
everywhere. That's the start of the save file's SHA-256.

## How it works
In each iteration the strategy is frozen, and one seat learns against it. The deals are divided
among the threads (src/shares.stet), and each thread tallies regrets of its own (src/tally.stet).
Those are added up before the next iteration (src/training.stet). Training uses only whole numbers,
and rounds only within one deal or after the adding up, so the division can't show in the result.

To change the game, start in src/brim.stet. The table talk is in src/talk.stet.

## What's proved
- No sum in training overflows, however many iterations or threads there are, and whatever save it
  resumes from.
- The chances of the legal moves add up to exactly one, and each is within 1/65,536 of its share of
  the learned weights. The cardsharp never picks an illegal move, or one whose chance is zero.
- The choice of a move doesn't change with your card, or with anything about the tankard that hasn't
  been announced. That the game at the terminal uses that choice is only tested.
- For any number of threads, each deal belongs to exactly one thread's share.
- A showdown has exactly one winner, and one player wins what the other loses.

## What's only tested
- The player is the same for every number of threads, and after resuming. Short trainings try every
  way of dividing the deals, and a script compares full-size saves from real threads. The expected
  fingerprints are in the tests, but so far have only been compared on x86-64.
- The vector code gives exactly the tallies of a plain version that plays one deal at a time.
- The perfect opponent's winnings match two cases that are worked out another way, and fall with
  training.
- The table talk gives away nothing about a hidden card.
- A kill, a power cut, a failing disk or a second run leaves a whole save, and never an earlier one.

Each time that a save is read, its checksum and the range of every number in it are checked.
