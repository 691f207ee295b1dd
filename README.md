# The Repeatable Tavern Cardsharp

This command is for a game designer who wants a tavern opponent that lies well. It learns Brim, an
invented bluffing game, by playing against itself, and then deals you in. It trains the identical
player on any machine and any number of threads.

## The game
Brim is for two players, with cards numbered 1 to 11. Each player holds one card, their *pour*, and
a third card, the *tankard*, lies face down. The bigger pour wins, unless it's bigger than the
tankard and spills. If both spill, the smaller one wins.

Each player antes a coin, and there are three rounds of betting, with bets of 1, 2 and 4 coins.
Before the second, the landlord knocks on the tankard and says whether it's small, middling or
large. Before the third, it's turned over. A round allows one bet and one raise. If nobody folds,
the hand ends in a *showdown*, where both pours are shown.

## Training and playing
With Stet installed, run these from the top of the project:

    stet build -o tmp/cardsharp
    tmp/cardsharp rules                                       # explains the game
    tmp/cardsharp train tmp/sharp.save                        # trains for 1,000 iterations
    tmp/cardsharp train tmp/sharp.save -n 5000 --threads 3    # resumes, up to 5,000 in all
    tmp/cardsharp play tmp/sharp.save                         # --seed N repeats an evening

Training reports how many coins a hand a perfect opponent would win:

| Iterations | 0 | 10 | 100 | 1,000 | 10,000 |
|-|-|-|-|-|-|
| Coins a hand | 2.87791 | 1.75353 | 0.07260 | 0.00236 | 0.00014 |

The figure levels off at about 0.0001, as chances are kept in steps of 1/65,536. A thousand
iterations should give the fingerprint `58701d2717952abb` everywhere, which is the start of the save
file's SHA-256. To start a player again, remove its file. Don't send the report into the save
itself, as in `train s >> s` or `train s > s`, since that ruins the save.

At a prompt such as `fold, call 1, raise to 2?`, you can type `r`, `raise` or `raise to 2`. Type `?`
for the rules, or `q` to leave. The cardsharp then has the last word, and says how often each of you
bluffed, unless both counts are 0:

    You leave the table 5 coins down, after 9 hands.
        "By my count, that's 2 bluffs from me and 1 from you."

A *bluff* is a bet or a raise in the last round, with a pour that beats fewer than half of the cards
that the other player could hold. Only showdowns count towards the last word. A folded hand's pours
stay secret, so a bluff that works is never counted.

## House rules
These options of `train` start a save under other rules than the default ones above.

| Option | What it sets | Default |
|-|-|-|
| `--cards N` | The deck is 1 to N, for N from 6 to 11. | 11 |
| `--ante N` | The ante is from 1 to 10. | 1 |
| `--bets A,B,C` | Each round's bet is from 1 to 20. | `1,2,4` |
| `--knock X,Y` | A tankard is small up to X, and middling up to Y. Each size needs two cards. | Small and large each get a third of the deck, rounded to the nearest. That's `4,7` for 11 cards. |

A save remembers its rules. `play`, `balance` and `rules SAVE` go by them, and `train` goes on under
them and refuses any others. To compare variants, train a save for each, and ask for its `balance`:

    $ tmp/cardsharp train tmp/dear.save --cards 8 --ante 10 --bets 20,20,20 -n 100 > /dev/null
    $ tmp/cardsharp balance tmp/dear.save
    Rules: --cards 8 --ante 10 --bets 20,20,20 --knock 3,5
    Iterations: 100
    A perfect opponent wins: 0.64061
    The first seat wins: -0.62736
    Showdowns: 38.7%
    Bluffs: 17.3%

The last three figures are for the cardsharp playing itself, over every deal and every way to play
it. They are the coins that the first seat wins in a hand, the share of hands that end in a showdown,
and the share of the last round's bets and raises that are bluffs. Trust them once the perfect
opponent's figure is small beside the ante.

## How it trains
It learns by counterfactual regret minimisation. In each iteration the strategy is frozen, the deals
(990 under the default rules) are divided among the threads, and each thread tallies regrets of its
own. Those are whole numbers, which are rounded only within one deal or after they've all been added
up, so the division can't show in the result.

There are two versions of the trainer, which give the same player. The *fast version* holds those
whole numbers in vectors of floats, and is the one that usually runs under the default rules.

| 50,000 iterations, with reports and saves | One thread | Four threads |
|-|-|-|
| With AVX-512 | 1.8 s, 5.3 MB | 0.8 s, 5.8 MB |
| With AVX2 only | 3.6 s | 1.6 s |

The *plain version* takes about a second for each thousand iterations on one thread. It runs under
any other rules, on an x86-64 processor without AVX2, and if a save's totals are or become too large
for the floats. That didn't happen in 20,000,000 iterations from scratch.

## What's proved
`stet prove --thorough` proves these. Apart from the fast version's, they hold under any house rules.

- **The plain version gives the same player for any number of threads, and after resuming.** It
  matches src/definition.stet, which plays one deal at a time. The two share the game's rules, the
  rate of fading and the turning of weights into chances.
- **The fast version is proved only in part.** It gives each tankard to one thread, plays each of a
  round's deals once, and gives way to the plain version if its totals start or its regrets grow too
  large. In exact fractions, with seven rounding errors allowed in a quotient, its formulas round as
  whole numbers do.
- **No whole number overflows and no index is out of range** in src/, apart from the checks at run
  time below, and counting a 64-bit number up or down by one.
- **Every move is legal.** The chances add up to exactly one, and each is within 1/65,536 of its
  share of the weights. The move that's made is the one that the dice picked or the prompt took.
- **The cardsharp doesn't peek or tell.** For the same roll of its dice, its move doesn't change with
  a card that it hasn't seen. During the betting its own card shows only through its moves, and a
  folded hand ends the same whatever the cards were. Nothing can pass it a card between turns or
  hands.
- **The evening adds up.** A hand has three different cards from the deck, a showdown has one winner,
  and one player wins what the other loses. The seats alternate, the score is the sum of the hands,
  and the last word counts just the bluffs that were shown.
- **A save's bytes read back as the player that was saved.** Only `train` changes a file, and it
  keeps the rules that it loaded. It never replaces bytes that are damaged, aren't a save, have other
  rules or are further on, but trusts that a file with the checksum of its own last save is that save.

## What's only tested
`stet test --thorough --scripts` tests these, and AGENTS.md says where.

- **The fast version trains the plain one's player.** So under the default rules, getting the same
  player on any threads and after resuming is only tested. The prover doesn't know how floats round,
  so it doesn't show that they follow the formulas, that their sums lose nothing, or that an ordinary
  training's work is kept. Nor does it cover passing numbers between lanes, rounds and threads.
  Fingerprints have only been compared on x86-64.
- **The figures are right.** The perfect opponent's falls with training, and it and `balance` match
  slow models under random rules. They and `rules SAVE` go by the save's rules.
- **The table follows the save.** The cardsharp's weights are the saved ones, each move comes up as
  often as its chance, every deal comes up, the right player is paid the right amount, and a boast
  names a good card. The text follows the save's rules, and names the right move, card or number.
- **A whole evening keeps its secrets.** The proofs take it a step at a time, so it's tests that show
  that two evenings read the same when only their unshown cards differ.
- **Your replies are read correctly.** Your pour, the clues and the prompts come at the right points,
  no reply is skipped, and every offer can be typed back and stakes what it names.
- **Files and options are handled correctly.** The proofs about saves are about bytes in memory, and
  not about reading and writing the file. `train` reads its options, compares them with the save's,
  goes on from the player that it loaded and saves the result unchanged. A kill, a power cut, a
  failing disk or a second run leaves a whole save, and never an earlier one.

It's neither proved nor tested that all deals are equally likely, or that the deck, the dice and the
talk, which are separate streams from one seed, are unrelated.

## What's checked at run time
A save's checksum is checked each time that it's read. So is the range of every number in it, unless
it's the file that this run last saved. The program also checks the range of each float that becomes
a whole number again, an evening's count of hands and coins, and the depth of each walk through the
betting.
