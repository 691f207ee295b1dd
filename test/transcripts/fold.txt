The cardsharp kicks out a stool for you. The game is Brim.
Answer with a move or its first letter, ? for the rules, or q to leave.

--- Hand 1 ---
You each ante 1 coin. Your pour is 11.
[pour 11, pot 2] check, bet 1? The cardsharp bets 1.
    "I'll save you the coin, friend. It's the 5."
[pour 11, pot 3] fold, call 1, raise to 2? You lose 1 coin.
    "Oh, you'd have laughed if you'd seen what I had."
You're 1 coin down.

--- Hand 2 ---
You each ante 1 coin. Your pour is 2.
The cardsharp checks.
[pour 2, pot 2] check, bet 1? 
You leave the table 1 coin down, after 1 hand.
