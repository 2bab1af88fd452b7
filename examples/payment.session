session 3 24 "Branch 114"
host erase
  at 1 1 field protected "From" field input "114-20931"
  at 2 1 field protected "Amount" field input
  at 3 1 field protected "PIN" field input hidden
end
reply ENTER 1998-03-02T09:15:40Z
  at 2 9 "7200.00"
  at 3 6 "4921"
end
end session
