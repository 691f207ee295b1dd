The cardsharp kicks out a stool for you. The game is Brim.
Answer with a move or its first letter, ? for the rules, or q to leave.

--- Hand 1 ---
You each ante 1 coin. Your pour is 2.
[pour 2, pot 2] check, bet 1? The cardsharp bets 1.
    "Third time tonight I've drawn the 4. People will talk."
[pour 2, pot 3] fold, call 1, raise to 2? The landlord knocks on the tankard. Boom! It's large, 8 to 11.
[pour 2, pot 4] check, bet 2? The cardsharp checks.
    "After you. I was brought up properly."
The tankard is turned over. It holds 10.
[pour 2, pot 4] check, bet 4? The cardsharp raises to 8.
[pour 2, pot 16] fold, call 4? Showdown! Your 2 fits. The cardsharp's 3 fits.
You lose 10 coins.
    "And not a drop on the table."
You're 10 coins down.

--- Hand 2 ---
You each ante 1 coin. Your pour is 6.
The cardsharp checks.
[pour 6, pot 2] check, bet 1? The landlord knocks on the tankard. Tink! It's small, 1 to 4.
The cardsharp checks.
[pour 6, pot 2] check, bet 2? The tankard is turned over. It holds 2.
The cardsharp checks.
    "I'm only here for the fire."
[pour 6, pot 2] check, bet 4? The cardsharp calls 4.
    "Against my physician's advice."
Showdown! Your 6 spills. The cardsharp's 8 spills.
You win 5 coins.
    "That was a different card a moment ago."
You're 5 coins down.

--- Hand 3 ---
You each ante 1 coin. Your pour is 5.
[pour 5, pot 2] check, bet 1? 
You leave the table 5 coins down, after 2 hands.
    "By my count, that's 1 bluff from me and 1 from you."
