DEMAND THAT DEPENDS ON TOO FEW PEOPLE
  Dutch billing: 20 h a week, and only Anouk can take it (40 h)
    20 h short without Anouk

ABSENCES TODAY (one agent away for an ordinary week)
  Absorbed: Bram, Lena, Jonas
  Below the minimum: Anouk (10 h under)

TRAINING CALENDAR (2027-01-11 to 2027-02-05)
  #  From        To          Course             h/week  Teacher  Trainees
  1  2027-01-18  2027-01-22  Billing in German       8  School   Jonas
  2  2027-01-25  2027-01-29  Billing                 8  Jonas    Bram
  Trainees spend 16 h in class in all.

ABSENCES AFTER EACH COURSE (in an ordinary week, with nobody in class or on leave)
  From 2027-01-25, after #1 Billing in German
    Absorbed: Bram, Lena, Jonas
    Below the minimum: Anouk (10 h under)
  From 2027-02-01, after #2 Billing
    Newly absorbed: Anouk
    Absorbed: Anouk, Bram, Lena, Jonas

AT THE END OF THE PLAN
  Every kind of call has cover when any one agent is away.
