BRIM, a game for two liars

There are eleven cards, numbered 1 to 11. Each player is dealt one: that is
their pour. A third lies face down: that is the tankard.

The bigger pour wins, unless it is bigger than the tankard and spills. If
both spill, the smaller one wins. So the best pour is just under the brim.

Each player antes 1 coin, and there are three rounds of betting:

  1. Blind. Bets are 1 coin.
  2. The landlord knocks on the tankard, and says whether it is
     small (1-4), middling (5-7) or large (8-11). Bets are 2 coins.
  3. The tankard is turned over. Bets are 4 coins.

The same player speaks first in all three, and a round allows one bet and one
raise. Check or bet, and when you face a bet, fold, call or raise.
