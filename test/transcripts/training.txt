iterations  coins a hand that a perfect opponent wins
         0  2.87791
        10  1.75353
        20  0.75103
        50  0.22072
       100  0.07260
       200  0.02781
       500  0.00675
     1,000  0.00236
Saved. Its fingerprint is 58701d2717952abb.
