DEMAND THAT DEPENDS ON TOO FEW PEOPLE
  Dutch billing: 20 h a week, and only Anouk can take it (40 h)
    20 h short without Anouk
  German technical: 20 h a week, and only Jonas can take it (40 h)
    20 h short without Jonas

ABSENCES TODAY (one agent away for an ordinary week)
  Absorbed: Bram, Lena, Marta, Rui
  Below the minimum: Anouk (10 h under), Jonas (8 h under)

TRAINING CALENDAR (2027-01-11 to 2027-02-05)
  #  From        To          Course     h/week  Teacher  Trainees
  1  2027-01-11  2027-01-15  Billing         8  School   Bram
  2  2027-01-11  2027-01-15  Technical       8  School   Lena, Rui (volunteer)
  Trainees spend 24 h in class in all.
  Still waiting for a seat: Marta (technical)

ABSENCES AFTER EACH COURSE (in an ordinary week, with nobody in class or on leave)
  From 2027-01-18, after #1 Billing, #2 Technical
    Newly absorbed: Anouk, Jonas
    Absorbed: Anouk, Jonas, Bram, Lena, Marta, Rui

AT THE END OF THE PLAN
  Every kind of call has cover when any one agent is away.
