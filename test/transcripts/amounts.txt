The cardsharp kicks out a stool for you. The game is Brim.
Answer with a move or its first letter, ? for the rules, or q to leave.

--- Hand 1 ---
You each ante 1 coin. Your pour is 7.
[pour 7, pot 2] check, bet 1? Pick one of those moves, or ? for the rules, or q to leave.
[pour 7, pot 2] check, bet 1? Pick one of those moves, or ? for the rules, or q to leave.
[pour 7, pot 2] check, bet 1? The cardsharp checks.
    "Dreadful card. Truly. Do bet."
The landlord knocks on the tankard. Tink! It's small, 1 to 4.
[pour 7, pot 2] check, bet 2? The cardsharp bets 2.
    "A little something for the pot. It looked thirsty."
[pour 7, pot 4] fold, call 2, raise to 4? Pick one of those moves, or ? for the rules, or q to leave.
[pour 7, pot 4] fold, call 2, raise to 4? Pick one of those moves, or ? for the rules, or q to leave.
[pour 7, pot 4] fold, call 2, raise to 4? Pick one of those moves, or ? for the rules, or q to leave.
[pour 7, pot 4] fold, call 2, raise to 4? Pick one of those moves, or ? for the rules, or q to leave.
[pour 7, pot 4] fold, call 2, raise to 4? Pick one of those moves, or ? for the rules, or q to leave.
[pour 7, pot 4] fold, call 2, raise to 4? Pick one of those moves, or ? for the rules, or q to leave.
[pour 7, pot 4] fold, call 2, raise to 4? Pick one of those moves, or ? for the rules, or q to leave.
[pour 7, pot 4] fold, call 2, raise to 4? Pick one of those moves, or ? for the rules, or q to leave.
[pour 7, pot 4] fold, call 2, raise to 4? Pick one of those moves, or ? for the rules, or q to leave.
[pour 7, pot 4] fold, call 2, raise to 4? Pick one of those moves, or ? for the rules, or q to leave.
[pour 7, pot 4] fold, call 2, raise to 4? The cardsharp folds.
    "There's a fly in this one."
You win 3 coins.
You're 3 coins up.

--- Hand 2 ---
You each ante 1 coin. Your pour is 3.
The cardsharp checks.
[pour 3, pot 2] check, bet 1? 
You leave the table 3 coins up, after 1 hand.
