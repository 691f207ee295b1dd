# The Repeatable Tavern Cardsharp

A command that learns Brim, an invented bluffing game, by counterfactual regret minimisation. It
trains the identical player on any machine and any number of threads, and then deals you in.

    stet build -o tmp/cardsharp
    tmp/cardsharp rules
    tmp/cardsharp train tmp/sharp.save                        # 1,000 iterations
    tmp/cardsharp train tmp/sharp.save -n 5000 --threads 3    # resumes, up to 5,000 in all
    tmp/cardsharp play tmp/sharp.save                         # --seed N repeats an evening
    tmp/cardsharp balance tmp/sharp.save                      # how the game goes, as it plays it

Sending the report into the save itself, as in `train s >> s` or `train s > s`, ruins the save.
To start a player again, remove its file.

At a prompt such as `fold, call 1, raise to 2?`, you can type `r`, `raise` or `raise to 2`.

When you leave, the cardsharp says how often each of you bluffed, unless both counts are 0:

    You leave the table 5 coins down, after 9 hands.
        "By my count, that's 2 bluffs from me and 1 from you."

A bluff is what `balance` calls one (see "House rules"), but **only hands that end in a showdown
count**. A folded hand's pours stay secret, so a bluff that works is never counted.

In Brim, each player holds a *pour*, and a third card, face down, is the *tankard*. The bigger pour
wins unless it spills. There are three rounds of betting, and more is revealed about the tankard
before each of the last two. The default rules have cards from 1 to 11, which make 990 deals.

Training reports how many coins a hand a perfect opponent would win. Under the default rules, where
the ante is 1 coin:

| Iterations | 0 | 10 | 100 | 1,000 | 10,000 |
|-|-|-|-|-|-|
| Coins a hand | 2.87791 | 1.75353 | 0.07260 | 0.00236 | 0.00014 |

It levels off at about 0.0001, as chances are kept in steps of 1/65,536. A thousand iterations should
give the fingerprint `58701d2717952abb` everywhere. That's the start of the save file's SHA-256.

| 50,000 iterations, with reports and saves | One thread | Four threads |
|-|-|-|
| With AVX-512 | 1.8 s, 5.3 MB | 0.8 s, 5.8 MB |
| With AVX2 only | 3.6 s | 1.6 s |

An x86-64 processor without AVX2 runs the plain version, which takes about a second for each thousand
iterations on one thread. So does any training under other rules.

## House rules
| Option of `train` | What it sets | Default |
|-|-|-|
| `--cards N` | The deck is 1 to N, for N from 6 to 11 | 11 |
| `--ante N` | From 1 to 10 | 1 |
| `--bets A,B,C` | Each round's bet, from 1 to 20 | `1,2,4` |
| `--knock X,Y` | A tankard is small up to X, and middling up to Y. Each size needs two cards | Small and large each get a third of the deck, rounded to the nearest: `4,7` for 11 cards |

A save remembers its rules. `play`, `balance` and `rules SAVE` go by them, and `train` goes on under
them and refuses any others. To compare variants, train a save for each:

    $ tmp/cardsharp train tmp/dear.save --cards 8 --ante 10 --bets 20,20,20 -n 100
    $ tmp/cardsharp balance tmp/dear.save
    Rules: --cards 8 --ante 10 --bets 20,20,20 --knock 3,5
    Iterations: 100
    A perfect opponent wins: 0.64061
    The first seat wins: -0.62736
    Showdowns: 38.7%
    Bluffs: 17.3%

The last three are for the cardsharp playing itself, over every deal and every way to play it. What
the first seat wins is in coins a hand. Showdowns are the hands in which nobody folds. Bluffs are the
last round's bets and raises that are made with a pour that beats fewer than half of the cards that
the other player could hold. Trust them once the perfect opponent's figure is small beside the ante.

## How it works
In each iteration the strategy is frozen, and one seat learns against it. The deals are divided
among the threads, and each thread tallies regrets of its own. Those are added up before the next
iteration. Training uses only whole numbers, and rounds only within one deal or after the adding up,
so the division can't show in the result.

There are two versions, which give the same player.
- The plain one is in src/training.stet, src/shares.stet and src/tally.stet.
- The fast one is in src/fast, starts at crew.stet, and is only for the default rules. It gives each
  thread some of the tankards, and plays eight subgames at once in vectors of floats, which hold
  those whole numbers exactly. If a save's totals are too large for that, or become so, its work is
  dropped and the plain one runs. Training from scratch didn't need that in 20,000,000 iterations.
  The plain one also runs if the processor can't multiply and add in one instruction, which
  processor.stet finds by timing it.

To change the game in other ways than house rules can, start in src/brim.stet. The fast version is
laid out for the default deck and betting, so it has to be changed too, or left out of
`Player.train_to`. A change to training starts in src/definition.stet. The table talk is in
src/talk.stet.

## What's proved
Apart from the fast version, all of this holds under any house rules. That a printed line puts the
right move, card or number into words is only tested.

**The plain version gives the same player for any number of threads, and after resuming.** From any
player, it gives just what src/definition.stet does, which plays one deal at a time and has no
threads. The two share the game's rules, the rate of fading and the turning of weights into chances.
That the `train` command goes on from the very player that it loaded, and saves the result unchanged,
is only tested.

**The default rules usually run the fast version, and that it gives the same player is only tested.**
The prover doesn't know that a float rounds to the nearest, which is what that version is built on.
These parts of it are proved:
- It only starts from a save whose totals are all within its limits and are for moves, cards and
  clues that can be. `fits` accepts every such save.
- A thread's work is only kept if no turn's regrets, as floats, added up to more than the limit
  after any step. If the work is dropped, the player is the plain version's. That an ordinary
  training's work is kept is only tested.
- Each tankard goes to exactly one thread, and is listed there once for each way to the second
  round. A round plays each of its 90 deals exactly once. Carrying numbers between the lanes, the
  rounds and the threads is only tested.
- Within its limits, its formulas for products, fading and chances round just as whole numbers do.
  That's proved in exact fractions, allowing seven rounding errors in each quotient. That the floats
  follow those formulas is only tested.
- By src/definition.stet, the average strategy's totals never outgrow the fast version's limit.

**No whole number overflows and no index is out of range,** anywhere in src/, however many
iterations or threads there are, and whatever save it resumes from. The exceptions are under
"Checked as it runs". `stet prove` refuses an edit that might break that, unless it only counts a
64-bit number up or down by one. But the fast version keeps its sums in floats, and packs some into
36 bits to pass between threads. That those sums lose nothing is only tested.

**At the table:**
- The chances of the legal moves add up to exactly one, and each is within 1/65,536 of its share of
  the weights. That holds in the plain version's training too. That the weights are the saved
  average strategy's, and that each move comes up as often as its chance, is only tested.
- The cardsharp makes the move that its dice picked from those chances. It's never illegal, or one
  whose chance is zero. The move that's made for you is the one that the prompt took, and it's legal
  too. Reading your reply is only tested.
- For the same roll of its dice, its move doesn't change with your card, or with anything about the
  tankard that hasn't been announced. Its dice, its talk and the deck all start from one seed, in
  separate streams. That those streams are unrelated isn't proved.
- If it would make the same move with another card, it prints the same, and its dice and its talk
  are left the same. The end of a folded hand prints the same whatever the three cards were.
- The other functions that print during a hand are only given your card, the betting and the
  round's clue.
- A showdown has exactly one winner, and one player wins what the other loses. The evening's score
  is the sum of what its hands were settled for. That the right player is paid the right amount is
  only tested.

**Over a whole evening, however long:**
- You have the first seat in the first hand, and then the seats alternate.
- The cardsharp's dice, talk and strategy are only changed by its own turns and by the settling of a
  hand, and the deck only by dealing each hand once. So nothing in between can pass it a card.
- Outside the hands, it prints just the greeting, each hand's number, the score and the farewell,
  each once and in its turn. What prints those is only given the count of hands, the score and
  the counts of bluffs.
- Each player's count of bluffs is just the number of showdowns in which that player bet or raised in
  the last round with a pour that beats fewer than half of the other cards. A hand that's folded or
  left adds nothing.
- Short of a failure or a panic, a hand or the evening can only be cut short at your prompt.

Those proofs take an evening a step at a time. It's only tested that two whole evenings read the same
when just their unshown cards differ, that your pour, the landlord's clue and your prompts come at the
right points in a hand, and that none of your replies is skipped.

**Saves:**
- A save's bytes read back as the very player that was saved, with its rules.
- Only saving changes a file, and only `train` saves.
- Saving refuses a file that has a wrong header, a wrong checksum or other rules. It keeps a save
  that's further on, and replaces any other save. It trusts that a file with the checksum of this
  run's last save is that save.

The first and last of those are about bytes in memory. Reading and writing the file is only tested.

**A save keeps to its rules:**
- `train` only saves a player that has the rules of the save that it loaded, if there was one. If it
  finds that the options differ from them, it fails before it reports or saves. Reading the options
  and comparing them with the save's are only tested.
- A hand's three cards are all different, and none is above the save's top card. That every deal
  comes up is only tested, and that all are equally likely isn't proved.
- The code that announces, prompts, talks during the betting and settles is given the save's rules.
  That it follows them is only tested. So is that `balance`, `rules SAVE` and the perfect opponent's
  figure do.

## What's only tested
- The fast version trains exactly the plain one's player, and so the same one for every number of
  threads and after resuming. The tests try every division of the tankards with each seat learning
  first, random players of any age, totals near the limits, and a resume that changes version. A
  script compares full-size saves from real threads. Another imitates processors without AVX-512 and
  without AVX2, and checks that each trains the same player in good time. The expected fingerprints
  are in the tests, but so far have only been compared on x86-64.
- Its floats stay exact, and so its chances add up. slow/rounding.sh compares them with whole
  numbers for every product of two chances, the fading of every regret, and the hardest quotients
  and products for every chance. That takes seconds, so run it after a change to src/fast, and on a
  new kind of processor. `stet test --thorough --scripts` runs a sample of it.
- The perfect opponent's winnings match a slow search to the last bit, match two cases that are
  worked out another way, and fall with training. The search and one of the cases are tried under
  random house rules, and the fall under the default rules and three others, up to the highest stakes.
- The last three figures of `balance` match a slow walk through every way to play, for random
  players and rules, and match players whose figures can be worked out by hand.
- With every deck, knock and clue, a boast names a card of the deck that wins most showdowns.
- A whole evening reads the same whatever the unshown cards are, except for the reminders of your
  own card, and the moves that the cardsharp's leads it to. Random evenings are played again with
  other cards, and their hands end in every way, in each round and from both seats.
- The last word has the counts that an onlooker would make from what was printed, under random house
  rules.
- Every offer of every prompt can be typed back, and stakes the amount that it names. A reply that's
  a word away from an offer is refused, unless it's a move's word or letter or another offer.
- A kill, a power cut, a failing disk or a second run leaves a whole save, and never an earlier one.
  Of two runs that start a save under different rules, just one keeps it.

Run the scripts with `stet test --thorough --scripts`. Without `--thorough` they get a far slower
build, on which they take minutes and test/processors.py fails its check of speed.

## Checked as it runs
- Each time that a save is read, its checksum is checked. So is the range of every number in it,
  unless the checksum shows that it's the file which this run's last save left.
- Each of the fast version's floats is checked to be in range as it becomes a whole number again.
- So are an evening's count of hands and coins, and the depth of each walk through the betting.
