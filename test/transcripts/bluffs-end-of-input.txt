The cardsharp kicks out a stool for you. The game is Brim.
Answer with a move or its first letter, ? for the rules, or q to leave.

--- Hand 1 ---
You each ante 1 coin. Your pour is 7.
[pour 7, pot 2] check, bet 1? The cardsharp calls 1.
    "Go on, then. I do love a tragedy."
The landlord knocks on the tankard. Tink! It's small, 1 to 4.
[pour 7, pot 4] check, bet 2? The cardsharp checks.
The tankard is turned over. It holds 1.
[pour 7, pot 4] check, bet 4? The cardsharp raises to 8.
[pour 7, pot 16] fold, call 4? Showdown! Your 7 spills. The cardsharp's 5 spills.
You lose 10 coins.
    "We're both wet, but you're wetter."
You're 10 coins down.

--- Hand 2 ---
You each ante 1 coin. Your pour is 3.
The cardsharp checks.
    "Dreadful card. Truly. Do bet."
[pour 3, pot 2] check, bet 1? The cardsharp calls 1.
The landlord knocks on the tankard. Boom! It's large, 8 to 11.
The cardsharp bets 2.
[pour 3, pot 6] fold, call 2, raise to 4? The tankard is turned over. It holds 10.
The cardsharp bets 4.
[pour 3, pot 12] fold, call 4, raise to 8? The cardsharp calls 4.
    "Against my physician's advice."
Showdown! Your 3 fits. The cardsharp's 9 fits.
You lose 12 coins.
    "And not a drop on the table."
You're 22 coins down.

--- Hand 3 ---
You each ante 1 coin. Your pour is 10.
[pour 10, pot 2] check, bet 1? The cardsharp raises to 2.
    "Third time tonight I've drawn the 5. People will talk."
[pour 10, pot 5] fold, call 1? 
You leave the table 22 coins down, after 2 hands.
    "By my count, that's 0 bluffs from me and 2 from you."
