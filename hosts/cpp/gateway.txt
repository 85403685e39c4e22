Traders set May's limits
     target 0, hedged 0, selling 0, buying 0, carrying 0.000000 t
The exporter buys 3,000 t
  -> place 1.0: sell 22 of 202705 at 1050.00
     target -22, hedged 0, selling 22, buying 0, carrying 6.290358 t
The exchange accepts 1.0
     target -22, hedged 0, selling 22, buying 0, carrying 6.290358 t
Order 1 has filled 8
     target -22, hedged -8, selling 14, buying 0, carrying 6.290358 t
The exporter sells 1,000 t
  -> amend 1.1: sell 14 of 202705 at 1050.00
     target -14, hedged -8, selling 14, buying 0, carrying 94.912046 t
The exchange accepts 1.1
     target -14, hedged -8, selling 6, buying 0, carrying 94.912046 t
The exporter sells 900 t
  -> cancel 1.2: sell 14 of 202705 at 1050.00
     target -8, hedged -8, selling 6, buying 0, carrying 11.378312 t
A fill crosses the cancel, so order 1 has filled 11
     target -8, hedged -11, selling 3, buying 0, carrying 11.378312 t
The exchange confirms the cancel
  -> place 2.0: buy 3 of 202705 at 1048.00
     target -8, hedged -11, selling 0, buying 3, carrying 11.378312 t
The last fill is reported again
     target -8, hedged -11, selling 0, buying 3, carrying 11.378312 t
The exchange rejects 2.0
     target -8, hedged -11, selling 0, buying 0, carrying 11.378312 t, PAUSED
Traders raise their bid
  -> place 3.0: buy 3 of 202705 at 1051.00
     target -8, hedged -11, selling 0, buying 3, carrying 11.378312 t
Order 3 has filled 3
     target -8, hedged -8, selling 0, buying 0, carrying 11.378312 t
A report that order 3 has filled 4 is refused: a total is negative, or more was filled than was placed, or more busted than filled
The exchange busts 2 of order 1's fills
  -> place 4.0: sell 2 of 202705 at 1050.00
     target -8, hedged -6, selling 2, buying 0, carrying 11.378312 t
Order 4 has filled 2
     target -8, hedged -8, selling 0, buying 0, carrying 11.378312 t
The exporter sells 1,100 t, and the buyer hands over 8 contracts
     target 0, hedged 0, selling 0, buying 0, carrying 0.000000 t
