Harbour Savings, branch 114, terminal 7
A * marks each row in which the clerk entered text on that form.

Form 1, sent with ENTER at 1998-03-02T09:14:07Z
    +----------------------------------------------------+
  1 |            HARBOUR SAVINGS - SIGN ON               |
  2 | ===================================================|
  3 |                                                    |
  4*|   Operator   MOKAFOR                               |
  5 |   Password                                         |
  6 |                                                    |
  7 |                                                    |
  8 |                                                    |
  9 |                                                    |
 10 |                                                    |
    +----------------------------------------------------+
  1,13   displayed "HARBOUR SAVINGS - SIGN ON"
  2,2    displayed "==================================================="
  4,4    displayed "Operator"
  4,15   entered   Operator "MOKAFOR"
  5,4    displayed "Password"

Form 2, sent with ENTER at 1998-03-02T09:15:40Z
    +----------------------------------------------------+
  1*|de Terrace  FUNDS TRANSFER                          |
  2 | ===================================================|
  3 |   From       114-20931                             |
  4*|   To         207-55810                             |
  5*|   Amount     7200.00                               |
  6 |   Priority   SAME DAY                              |
  7 |   Daily limit 5000.00                              |
  8 |                                                    |
  9 |                                                    |
 10*|                          Memo Deposit for 12 Quaysi|
    +----------------------------------------------------+
  1,13   displayed "FUNDS TRANSFER"
  2,2    displayed "==================================================="
  3,4    displayed "From"
  3,15   kept      From "114-20931"
  4,4    displayed "To"
  4,15   entered   To "207-55810"
  5,4    displayed "Amount"
  5,15   entered   Amount "7200.00"
  6,4    displayed "Priority"
  6,15   kept      Priority "SAME DAY"
  7,4    displayed "Daily limit 5000.00"
  10,27  displayed "Memo"
  10,32  entered   Memo "Deposit for 12 Quayside Terrace" (wraps past the screen's end)

Form 3, sent with PF5 at 1998-03-02T09:16:22Z - FLAGGED
    +----------------------------------------------------+
  1 |de Terrace  FUNDS TRANSFER                          |
  2 | ===================================================|
  3 |   From       114-20931                             |
  4 |   To         207-55810                             |
  5 |   Amount     7200.00                               |
  6 |   Priority                                         |
  7 |   Daily limit 5000.00                              |
  8 |   AMOUNT IS OVER THE DAILY LIMIT                   |
  9 |                                                    |
 10 |                          Memo Deposit for 12 Quaysi|
    +----------------------------------------------------+
  1,13   displayed "FUNDS TRANSFER"
  2,2    displayed "==================================================="
  3,4    displayed "From"
  3,15   kept      From "114-20931"
  4,4    displayed "To"
  4,15   kept      To "207-55810" (showed the clerk's entry from form 2)
  5,4    displayed "Amount"
  5,15   kept      Amount "7200.00" (showed the clerk's entry from form 2)
  6,4    displayed "Priority"
  6,15   cleared   Priority "" (was "SAME DAY")
  7,4    displayed "Daily limit 5000.00"
         FLAG: "Daily limit 9000.00" at 7,4: the reply wrote into this protected field, which was left as it was
  8,4    displayed "AMOUNT IS OVER THE DAILY LIMIT"
  10,27  displayed "Memo"
  10,32  kept      Memo "Deposit for 12 Quayside Terrace" (wraps past the screen's end; showed the clerk's entry from form 2)

End of session: 3 forms, 1 flagged.
