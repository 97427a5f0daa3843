DEMAND THAT DEPENDS ON TOO FEW PEOPLE
  Dutch billing: 24 h a week, and only Anouk can take it (40 h)
    24 h short without Anouk
  German technical: 20 h a week, and only Jonas can take it (40 h)
    20 h short without Jonas
  French sales: 10 h a week, and only Luc can take it (40 h)
    10 h short without Luc
  English accounts: 4 h a week, and only Ana can take it (40 h)
    4 h short without Ana

ABSENCES TODAY (one agent away for an ordinary week)
  Absorbed: Bram, Lena, Zoe, Finn
  Below the minimum: Anouk (20 h under), Jonas (15 h under), Luc (5 h under), Ana (2 h under)

TRAINING CALENDAR (2027-01-11 to 2027-01-29)
  #  From        To          Course     h/week  Teacher  Trainees
  1  2027-01-11  2027-01-15  Billing        10  School   Bram
  2  2027-01-11  2027-01-15  Technical      10  School   Lena
  3  2027-01-11  2027-01-15  Accounts        4  School   Finn
  4  2027-01-18  2027-01-22  Sales           5  School   Zoe
  Trainees spend 29 h in class in all.

ABSENCES AFTER EACH COURSE (in an ordinary week, with nobody in class or on leave)
  From 2027-01-18, after #1 Billing, #2 Technical, #3 Accounts
    Newly absorbed: Anouk, Jonas, Ana
    Absorbed: Anouk, Jonas, Ana, Bram, Lena, Zoe, Finn
    Below the minimum: Luc (5 h under)
  From 2027-01-25, after #4 Sales
    Newly absorbed: Luc
    Absorbed: Anouk, Jonas, Luc, Ana, Bram, Lena, Zoe, Finn

AT THE END OF THE PLAN
  Every kind of call has cover when any one agent is away.
