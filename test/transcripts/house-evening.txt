The cardsharp kicks out a stool for you. The game is Brim.
Answer with a move or its first letter, ? for the rules, or q to leave.

--- Hand 1 ---
You each ante 2 coins. Your pour is 3.
[pour 3, pot 4] check, bet 1? The cardsharp checks.
The landlord knocks on the tankard. Boom! It's large, 9 to 11.
[pour 3, pot 4] check, bet 3? Pick one of those moves, or ? for the rules, or q to leave.
[pour 3, pot 4] check, bet 3? 
BRIM, a game for two liars

There are eleven cards, numbered 1 to 11. Each player is dealt one: that is
their pour. A third lies face down: that is the tankard.

The bigger pour wins, unless it is bigger than the tankard and spills. If
both spill, the smaller one wins. So the best pour is just under the brim.

Each player antes 2 coins, and there are three rounds of betting:

  1. Blind. Bets are 1 coin.
  2. The landlord knocks on the tankard, and says whether it is
     small (1-3), middling (4-8) or large (9-11). Bets are 3 coins.
  3. The tankard is turned over. Bets are 5 coins.

The same player speaks first in all three, and a round allows one bet and one
raise. Check or bet, and when you face a bet, fold, call or raise.

[pour 3, pot 4] check, bet 3? The cardsharp calls 3.
    "Somebody has to keep you honest."
The tankard is turned over. It holds 11.
[pour 3, pot 10] check, bet 5? The cardsharp calls 5.
Showdown! Your 3 fits. The cardsharp's 7 fits.
You lose 10 coins.
    "Landlord! My friend here is buying."
You're 10 coins down.

--- Hand 2 ---
You each ante 2 coins. Your pour is 6.
The cardsharp bets 1.
    "Steady hand, full measure."
[pour 6, pot 5] fold, call 1, raise to 2? The landlord knocks on the tankard. Clonk! It's middling, 4 to 8.
The cardsharp checks.
    "Dreadful card. Truly. Do bet."
[pour 6, pot 6] check, bet 3? The tankard is turned over. It holds 4.
The cardsharp bets 5.
[pour 6, pot 11] fold, call 5, raise to 10? Showdown! Your 6 spills. The cardsharp's 2 fits.
You lose 8 coins.
    "And not a drop on the table."
You're 18 coins down.

--- Hand 3 ---
You each ante 2 coins. Your pour is 1.
[pour 1, pot 4] check, bet 1? 
You leave the table 18 coins down, after 2 hands.
    "By my count, that's 0 bluffs from me and 1 from you."
