# The Repeatable Tavern Cardsharp

A command that learns Brim, an invented bluffing game, by counterfactual regret minimisation. It
trains the identical player on any machine and any number of threads, and then deals you in.

    stet build -o tmp/cardsharp
    tmp/cardsharp rules
    tmp/cardsharp train tmp/sharp.save                        # 1,000 iterations
    tmp/cardsharp train tmp/sharp.save -n 5000 --threads 3    # resumes, up to 5,000 in all
    tmp/cardsharp play tmp/sharp.save                         # --seed N repeats an evening

In Brim, each player holds a *pour* from 1 to 11, and a third card, face down, is the *tankard*. The
bigger pour wins unless it spills. There are 990 deals and three rounds of betting, and more is
revealed about the tankard before each of the last two.

Training reports how many coins a hand a perfect opponent would win, where the ante is 1 coin:

| Iterations | 0 | 10 | 100 | 1,000 | 10,000 |
|-|-|-|-|-|-|
| Coins a hand | 2.87791 | 1.75353 | 0.07260 | 0.00236 | 0.00014 |

It levels off at about 0.0001, as chances are kept in steps of 1/65,536. A thousand iterations should
give the fingerprint `58701d2717952abb` everywhere. That's the start of the save file's SHA-256.

| 50,000 iterations, with reports and saves | One thread | Four threads |
|-|-|-|
| With AVX-512 | 1.8 s, 5.3 MB | 0.8 s, 5.8 MB |
| With AVX2 only | 3.6 s | 1.6 s |

An x86-64 processor that's too old for AVX2 multiplies and adds in software. That hasn't been timed,
but will be far slower.

## How it works
In each iteration the strategy is frozen, and one seat learns against it. The deals are divided
among the threads, and each thread tallies regrets of its own. Those are added up before the next
iteration. Training uses only whole numbers, and rounds only within one deal or after the adding up,
so the division can't show in the result.

There are two versions, which give the same player.
- The plain one defines training (src/training.stet, src/shares.stet and src/tally.stet).
- The fast one is in src/fast, and starts at crew.stet. It gives each thread some of the tankards,
  and plays eight subgames at once in vectors of floats, which hold those whole numbers exactly.
  If a save's totals are too large for that, or become so, its work is dropped and the plain one
  runs. Training from scratch didn't need that in 4,300,000 iterations.

To change the game, start in src/brim.stet. The fast version is laid out for this deck and this
betting, so it has to be changed too, or left out of `Player.train_to`. The table talk is in
src/talk.stet.

## What's proved
- No sum in the plain version overflows, however many iterations or threads there are, and whatever
  save it resumes from. That the fast version's floats stay exact is only tested.
- At the table and in the plain version, the chances of the legal moves add up to exactly one, and
  each is within 1/65,536 of its share of the learned weights. The cardsharp never picks an illegal
  move, or one whose chance is zero.
- The choice of a move doesn't change with your card, or with anything about the tankard that hasn't
  been announced. That the game at the terminal uses that choice is only tested.
- For any number of threads, each deal belongs to exactly one thread's share, in both versions.
  That the fast version plays all of a share's deals is only tested.
- A showdown has exactly one winner, and one player wins what the other loses.

## What's only tested
- The player is the same for every number of threads, and after resuming. Short trainings try every
  way of dividing the deals, and a script compares full-size saves from real threads. The expected
  fingerprints are in the tests, but so far have only been compared on x86-64.
- The fast version trains exactly the plain one's player, from new players and from random ones of
  any age. Its rounding is compared with whole-number arithmetic up to the limits that it accepts,
  and each round of both versions with playing one deal at a time.
- The perfect opponent's winnings match a plain search to the last bit, match two cases that are
  worked out another way, and fall with training.
- The table talk gives away nothing about a hidden card.
- A kill, a power cut, a failing disk or a second run leaves a whole save, and never an earlier one.

Each time that a save is read, its checksum is checked. So is the range of every number in it, unless
the checksum shows that it's the file which this run's last save left.
