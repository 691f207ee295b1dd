The cardsharp kicks out a stool for you. The game is Brim.
Answer with a move or its first letter, ? for the rules, or q to leave.

--- Hand 1 ---
You each ante 1 coin. Your pour is 7.
[pour 7, pot 2] check, bet 1? The cardsharp bets 1.
[pour 7, pot 3] fold, call 1, raise to 2? You lose 1 coin.
    "No, you may not see it."
You're 1 coin down.

--- Hand 2 ---
You each ante 1 coin. Your pour is 6.
The cardsharp checks.
[pour 6, pot 2] check, bet 1? The landlord knocks on the tankard. Tink! It's small, 1 to 4.
The cardsharp checks.
    "I'm only here for the fire."
[pour 6, pot 2] check, bet 2? The tankard is turned over. It holds 2.
The cardsharp checks.
    "Dreadful card. Truly. Do bet."
[pour 6, pot 2] check, bet 4? Showdown! Your 6 spills. The cardsharp's 5 spills.
You lose 1 coin.
    "We're both wet, but you're wetter."
You're 2 coins down.

--- Hand 3 ---
You each ante 1 coin. Your pour is 8.
[pour 8, pot 2] check, bet 1? The cardsharp bets 1.
    "Third time tonight I've drawn the 4. People will talk."
[pour 8, pot 3] fold, call 1, raise to 2? You lose 1 coin.
    "Very wise. Or was it?"
You're 3 coins down.

--- Hand 4 ---
You each ante 1 coin. Your pour is 11.
The cardsharp checks.
    "Remind me, is spilling the good one?"
[pour 11, pot 2] check, bet 1? 
You leave the table 3 coins down, after 3 hands.
