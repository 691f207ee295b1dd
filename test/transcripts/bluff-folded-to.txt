The cardsharp kicks out a stool for you. The game is Brim.
Answer with a move or its first letter, ? for the rules, or q to leave.

--- Hand 1 ---
You each ante 1 coin. Your pour is 11.
[pour 11, pot 2] check, bet 1? The cardsharp checks.
    "I'm only here for the fire."
The landlord knocks on the tankard. Boom! It's large, 8 to 11.
[pour 11, pot 2] check, bet 2? The cardsharp checks.
The tankard is turned over. It holds 9.
[pour 11, pot 2] check, bet 4? The cardsharp folds.
    "Take it. I had you beaten, but you look hungry."
You win 1 coin.
You're 1 coin up.

--- Hand 2 ---
You each ante 1 coin. Your pour is 9.
The cardsharp checks.
[pour 9, pot 2] check, bet 1? 
You leave the table 1 coin up, after 1 hand.
