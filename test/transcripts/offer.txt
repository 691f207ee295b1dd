The cardsharp kicks out a stool for you. The game is Brim.
Answer with a move or its first letter, ? for the rules, or q to leave.

--- Hand 1 ---
You each ante 1 coin. Your pour is 7.
[pour 7, pot 2] check, bet 1? The cardsharp folds.
    "Think of it as a loan."
You win 1 coin.
You're 1 coin up.

--- Hand 2 ---
You each ante 1 coin. Your pour is 3.
The cardsharp checks.
    "Remind me, is spilling the good one?"
[pour 3, pot 2] check, bet 1? 
You leave the table 1 coin up, after 1 hand.
