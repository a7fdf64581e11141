Care plan for Mom, 2027-02

Covered needs
  Rent          charged to Mom                    1,650.00
  Medicine      charged to Ann                      212.40
  Doctor        Ann x2
  Bathing       Ann x3, hired x5, charged to Mom    225.00
  Groceries     Ann x4
  Paperwork     Ben x1
  Sunday lunch  Ann x1, Cara x3
  Cable TV      charged to Mom                       79.99
  Total                                           2,167.39

Shares, with an hour worth 25.00
  Who                   Cash     Hours  Time credit  Burden  Load
  Mom   1,400.00 of 1,400.00
  Ann         0.00 of 200.00  23 of 30       575.00  575.00   61%
  Ben     661.21 of 1,200.00   3 of 10        75.00  736.21   51%
  Cara      106.18 of 450.00  12 of 14       300.00  406.18   51%

Settling payments
  Ben pays Mom   554.99
  Ben pays Ann   106.22
  Cara pays Ann  106.18

Uncovered needs
  Lift chair  optional  1,500.00  not enough money

Money offered and not spent: 1,082.61
