The cardsharp kicks out a stool for you. The game is Brim.
Answer with a move or its first letter, ? for the rules, or q to leave.

--- Hand 1 ---
You each ante 1 coin. Your pour is 7.
[pour 7, pot 2] check, bet 1? The cardsharp checks.
    "Dreadful card. Truly. Do bet."
The landlord knocks on the tankard. Tink! It's small, 1 to 4.
[pour 7, pot 2] check, bet 2? The cardsharp folds.
    "I'm letting you win. It's how I reel them in."
You win 1 coin.
You're 1 coin up.

--- Hand 2 ---
You each ante 1 coin. Your pour is 3.
The cardsharp bets 1.
[pour 3, pot 3] fold, call 1, raise to 2? The cardsharp calls 1.
    "Against my physician's advice."
The landlord knocks on the tankard. Clonk! It's middling, 5 to 7.
The cardsharp bets 2.
[pour 3, pot 8] fold, call 2, raise to 4? Pick one of those moves, or ? for the rules, or q to leave.
[pour 3, pot 8] fold, call 2, raise to 4? The tankard is turned over. It holds 7.
The cardsharp bets 4.
    "I'll save you the coin, friend. It's the 6."
[pour 3, pot 14] fold, call 4, raise to 8? Showdown! Your 3 fits. The cardsharp's 4 fits.
You lose 9 coins.
    "Beginner's luck. Forty years of it."
You're 8 coins down.

--- Hand 3 ---
You each ante 1 coin. Your pour is 1.
[pour 1, pot 2] check, bet 1? The cardsharp checks.
The landlord knocks on the tankard. Clonk! It's middling, 5 to 7.
[pour 1, pot 2] check, bet 2? The cardsharp checks.
    "After you. I was brought up properly."
The tankard is turned over. It holds 7.
[pour 1, pot 2] check, bet 4? 
You leave the table 8 coins down, after 2 hands.
