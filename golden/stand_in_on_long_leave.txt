DEMAND THAT DEPENDS ON TOO FEW PEOPLE
  Dutch billing: 20 h a week, and only Anouk can take it (40 h)
    20 h short without Anouk
  German technical: 20 h a week, and only Eva can take it (40 h)
    20 h short without Eva

ABSENCES TODAY (one agent away for an ordinary week)
  Absorbed: Bram, Cas, Jonas, Lena
  Below the minimum: Anouk (10 h under), Eva (8 h under)

TRAINING CALENDAR (2027-01-11 to 2027-02-05)
  #  From        To          Course     h/week  Teacher  Trainees
  1  2027-01-11  2027-01-15  Technical       8  School   Jonas
  2  2027-01-18  2027-01-22  Billing         8  School   Cas
  Trainees spend 16 h in class in all.

ABSENCES AFTER EACH COURSE (in an ordinary week, with nobody in class or on leave)
  From 2027-01-18, after #1 Technical
    Newly absorbed: Eva
    Absorbed: Bram, Cas, Eva, Jonas, Lena
    Below the minimum: Anouk (10 h under)
  From 2027-01-25, after #2 Billing
    Newly absorbed: Anouk
    Absorbed: Anouk, Bram, Cas, Eva, Jonas, Lena

ABSENCES THAT SOME WEEKS CAN'T ABSORB (with their leave, peaks and classes)
  2027-01-25 to 2027-02-05: Eva (8 h under)

AT THE END OF THE PLAN
  Every kind of call has cover when any one agent is away.
