Rules: --cards 11 --ante 1 --bets 1,2,4 --knock 4,7
Iterations: 1,000
A perfect opponent wins: 0.00236
The first seat wins: -0.10181
Showdowns: 48.9%
Bluffs: 29.7%
