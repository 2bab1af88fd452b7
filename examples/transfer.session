# An invented session. A clerk signs on and keys a transfer, and then corrects it.
session 10 52 "Harbour Savings, branch 114, terminal 7"

host erase
  at 1 12 field protected "HARBOUR SAVINGS - SIGN ON"
  at 2 1 field protected repeat "=" until 3 1
  at 4 3 field protected "Operator" at 4 14 field input at 4 23 field protected
  at 5 3 field protected "Password" at 5 14 field input hidden at 5 27 field protected
end

reply ENTER 1998-03-02T09:14:07Z
  at 4 15 "MOKAFOR"
  at 5 15 "tulip-4921"
end

host erase
  at 1 12 field protected "FUNDS TRANSFER"
  at 2 1 field protected repeat "=" until 3 1
  at 3 3 field protected "From" at 3 14 field input "114-20931" at 3 26 field protected
  at 4 3 field protected "To" at 4 14 field input at 4 26 field protected
  at 5 3 field protected "Amount" at 5 14 field input at 5 26 field protected
  at 6 3 field protected "Priority" at 6 14 field input "SAME DAY" at 6 26 field protected
  at 7 3 field protected "Daily limit 5000.00"
  at 7 30 field protected hidden "RISK GRADE C" field protected
  at 8 3 field protected
  # The memo runs past the last row, and on to row 1, column 11.
  at 10 26 field protected "Memo" field input
end

reply ENTER 1998-03-02T09:15:40Z
  at 4 15 "207-55810"
  at 5 15 "7200.00"
  at 10 32 "Deposit for 12 Quayside Terrace"
end

host write
  at 8 4 "AMOUNT IS OVER THE DAILY LIMIT"
end

reply PF5 1998-03-02T09:16:22Z
  at 6 15 ""
  at 7 4 "Daily limit 9000.00"
end

end session
