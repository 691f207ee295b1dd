The cardsharp kicks out a stool for you. The game is Brim.
Answer with a move or its first letter, ? for the rules, or q to leave.

--- Hand 1 ---
You each ante 1 coin. Your pour is 5.
[pour 5, pot 2] check, bet 1? The cardsharp bets 1.
    "I'll save you the coin, friend. It's the 3."
[pour 5, pot 3] fold, call 1, raise to 2? The landlord knocks on the tankard. Tink! It's small, 1 to 3.
[pour 5, pot 4] check, bet 2? The cardsharp checks.
    "I'm only here for the fire."
The tankard is turned over. It holds 3.
[pour 5, pot 4] check, bet 4? The cardsharp raises to 8.
[pour 5, pot 16] fold, call 4? Showdown! Your 5 spills. The cardsharp's 2 fits.
You lose 10 coins.
    "Landlord! My friend here is buying."
You're 10 coins down.

--- Hand 2 ---
You each ante 1 coin. Your pour is 6.
The cardsharp checks.
    "Dreadful card. Truly. Do bet."
[pour 6, pot 2] check, bet 1? The landlord knocks on the tankard. Tink! It's small, 1 to 3.
The cardsharp checks.
    "Remind me, is spilling the good one?"
[pour 6, pot 2] check, bet 2? The tankard is turned over. It holds 2.
The cardsharp checks.
    "After you. I was brought up properly."
[pour 6, pot 2] check, bet 4? The cardsharp calls 4.
    "Go on, then. I do love a tragedy."
Showdown! Your 6 spills. The cardsharp's 3 spills.
You lose 5 coins.
    "We're both wet, but you're wetter."
You're 15 coins down.

--- Hand 3 ---
You each ante 1 coin. Your pour is 3.
[pour 3, pot 2] check, bet 1? 
You leave the table 15 coins down, after 2 hands.
    "By my count, that's 0 bluffs from me and 1 from you."
