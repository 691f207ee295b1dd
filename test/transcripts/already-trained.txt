iterations  coins a hand that a perfect opponent wins
     1,000  0.00236
Saved. Its fingerprint is 58701d2717952abb.
