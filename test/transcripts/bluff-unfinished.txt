The cardsharp kicks out a stool for you. The game is Brim.
Answer with a move or its first letter, ? for the rules, or q to leave.

--- Hand 1 ---
You each ante 1 coin. Your pour is 9.
[pour 9, pot 2] check, bet 1? The cardsharp calls 1.
The landlord knocks on the tankard. Tink! It's small, 1 to 4.
[pour 9, pot 4] check, bet 2? The cardsharp calls 2.
    "Somebody has to keep you honest."
The tankard is turned over. It holds 1.
[pour 9, pot 8] check, bet 4? The cardsharp bets 4.
    "Did I say I have the 2? I shouldn't have said that."
[pour 9, pot 12] fold, call 4, raise to 8? Showdown! Your 9 spills. The cardsharp's 2 spills.
You lose 8 coins.
    "It's not what you spill, it's who you spill it with."
You're 8 coins down.

--- Hand 2 ---
You each ante 1 coin. Your pour is 11.
The cardsharp checks.
[pour 11, pot 2] check, bet 1? The landlord knocks on the tankard. Clonk! It's middling, 5 to 7.
The cardsharp checks.
    "After you. I was brought up properly."
[pour 11, pot 2] check, bet 2? The tankard is turned over. It holds 5.
The cardsharp checks.
[pour 11, pot 2] check, bet 4? The cardsharp raises to 8.
    "Third time tonight I've drawn the 4. People will talk."
[pour 11, pot 14] fold, call 4? 
You leave the table 8 coins down, after 1 hand.
