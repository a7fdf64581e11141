Closing statement for Mom, 2027-03

Covered needs
  Rent      Mom paid 900.00                      900.00
  Pills     Ann paid 130.00, listed at 100.00    130.00
  Shopping  Ann x3, hired x1, Ben paid 70.00      70.00
  Total                                        1,100.00

Shares, with an hour worth 20.00
  Who                Cash    Hours  Time credit  Burden  Carried  Load
  Mom    500.00 of 500.00
  Ann      0.00 of 200.00  6 of 20       120.00  120.00   200.00   53%
  Ben  600.00 of 1,000.00  0 of 10         0.00  600.00  -200.00   33%

Settling payments
  Ben pays Ann  130.00
  Ben pays Mom  100.00

Uncovered needs
  Cable  optional  50.00  not recorded

Money offered and not spent: 600.00

Carried to next month
  Ann   80.00
  Ben  -80.00
