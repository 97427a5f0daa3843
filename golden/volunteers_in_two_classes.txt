DEMAND THAT DEPENDS ON TOO FEW PEOPLE
  Dutch billing: 24 h a week, and only Anouk can take it (36 h)
    24 h short without Anouk
  German billing: 20 h a week, and only Lena can take it (36 h)
    20 h short without Lena

ABSENCES TODAY (one agent away for an ordinary week)
  Absorbed: Bram, Jonas, Marta, Rui
  Below the minimum: Anouk (16 h under), Lena (10 h under)

TRAINING CALENDAR (2027-01-11 to 2027-02-05)
  #  From        To          Course   h/week  Teacher  Trainees
  1  2027-01-11  2027-01-15  Billing      10  School   Bram, Marta (volunteer)
  2  2027-01-18  2027-01-22  Billing      10  School   Jonas, Rui (volunteer)
  Trainees spend 40 h in class in all.

ABSENCES AFTER EACH COURSE (in an ordinary week, with nobody in class or on leave)
  From 2027-01-18, after #1 Billing
    Newly absorbed: Anouk
    Absorbed: Anouk, Bram, Jonas, Marta, Rui
    Below the minimum: Lena (10 h under)
  From 2027-01-25, after #2 Billing
    Newly absorbed: Lena
    Absorbed: Anouk, Bram, Lena, Jonas, Marta, Rui

ABSENCES THAT SOME WEEKS CAN'T ABSORB (with their leave, peaks and classes)
  2027-01-18 to 2027-01-22: Anouk (16 h under)

AT THE END OF THE PLAN
  Every kind of call has cover when any one agent is away.
