The cardsharp kicks out a stool for you. The game is Brim.
Answer with a move or its first letter, ? for the rules, or q to leave.

--- Hand 1 ---
You each ante 1 coin. Your pour is 7.
[pour 7, pot 2] check, bet 1? The cardsharp checks.
    "Dreadful card. Truly. Do bet."
The landlord knocks on the tankard. Tink! It's small, 1 to 4.
[pour 7, pot 2] check, bet 2? The cardsharp bets 2.
    "A little something for the pot. It looked thirsty."
[pour 7, pot 4] fold, call 2, raise to 4? The tankard is turned over. It holds 3.
[pour 7, pot 6] check, bet 4? The cardsharp bets 4.
    "I've not even looked at my card."
[pour 7, pot 10] fold, call 4, raise to 8? Showdown! Your 7 spills. The cardsharp's 11 spills.
You win 7 coins.
    "The floor was thirsty too."
You're 7 coins up.

--- Hand 2 ---
You each ante 1 coin. Your pour is 3.
The cardsharp checks.
[pour 3, pot 2] check, bet 1? The landlord knocks on the tankard. Clonk! It's middling, 5 to 7.
The cardsharp bets 2.
[pour 3, pot 4] fold, call 2, raise to 4? The tankard is turned over. It holds 7.
The cardsharp checks.
    "After you. I was brought up properly."
[pour 3, pot 6] check, bet 4? Showdown! Your 3 fits. The cardsharp's 4 fits.
You lose 3 coins.
    "Landlord! My friend here is buying."
You're 4 coins up.

--- Hand 3 ---
You each ante 1 coin. Your pour is 1.
[pour 1, pot 2] check, bet 1? The cardsharp checks.
The landlord knocks on the tankard. Clonk! It's middling, 5 to 7.
[pour 1, pot 2] check, bet 2? The cardsharp checks.
    "Remind me, is spilling the good one?"
The tankard is turned over. It holds 7.
[pour 1, pot 2] check, bet 4? The cardsharp checks.
    "I'm only here for the fire."
Showdown! Your 1 fits. The cardsharp's 10 spills.
You win 1 coin.
    "Lying is such an ugly word. Fetch a mop."
You're 5 coins up.

--- Hand 4 ---
You each ante 1 coin. Your pour is 11.
The cardsharp checks.
    "Remind me, is spilling the good one?"
[pour 11, pot 2] check, bet 1? The landlord knocks on the tankard. Clonk! It's middling, 5 to 7.
The cardsharp bets 2.
    "You've an honest face. It's a terrible handicap."
[pour 11, pot 4] fold, call 2, raise to 4? The tankard is turned over. It holds 7.
The cardsharp checks.
    "Dreadful card. Truly. Do bet."
[pour 11, pot 6] check, bet 4? Showdown! Your 11 spills. The cardsharp's 3 fits.
You lose 3 coins.
    "Beginner's luck. Forty years of it."
You're 2 coins up.

--- Hand 5 ---
You each ante 1 coin. Your pour is 2.
[pour 2, pot 2] check, bet 1? The cardsharp bets 1.
[pour 2, pot 3] fold, call 1, raise to 2? The landlord knocks on the tankard. Tink! It's small, 1 to 4.
[pour 2, pot 4] check, bet 2? The cardsharp checks.
    "After you. I was brought up properly."
The tankard is turned over. It holds 4.
[pour 2, pot 4] check, bet 4? The cardsharp bets 4.
[pour 2, pot 8] fold, call 4, raise to 8? Showdown! Your 2 fits. The cardsharp's 10 spills.
You win 6 coins.
    "That was a different card a moment ago."
You're 8 coins up.

--- Hand 6 ---
You each ante 1 coin. Your pour is 11.
The cardsharp bets 1.
[pour 11, pot 3] fold, call 1, raise to 2? The landlord knocks on the tankard. Clonk! It's middling, 5 to 7.
The cardsharp bets 2.
[pour 11, pot 6] fold, call 2, raise to 4? The tankard is turned over. It holds 6.
The cardsharp bets 4.
    "The 5, on my mother's grave. She's very well, thank you."
[pour 11, pot 12] fold, call 4, raise to 8? Showdown! Your 11 spills. The cardsharp's 5 fits.
You lose 8 coins.
    "And not a drop on the table."
You're even.

--- Hand 7 ---
You each ante 1 coin. Your pour is 1.
[pour 1, pot 2] check, bet 1? 
You leave the table even, after 6 hands.
    "By my count, that's 2 bluffs from me and 0 from you."
