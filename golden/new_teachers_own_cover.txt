DEMAND THAT DEPENDS ON TOO FEW PEOPLE
  Dutch billing: 20 h a week, and only Anouk can take it (40 h)
    20 h short without Anouk
  German billing: 6 h a week, and only Jonas can take it (40 h)
    6 h short without Jonas

ABSENCES TODAY (one agent away for an ordinary week)
  Absorbed: Cas, Bram, Eva
  Below the minimum: Anouk (20 h under), Jonas (6 h under)

TRAINING CALENDAR (2027-01-11 to 2027-02-05)
  #  From        To          Course             h/week  Teacher  Trainees
  1  2027-01-11  2027-01-15  Dutch                  10  School   Eva
  2  2027-01-11  2027-01-15  Billing in German       8  School   Cas
  Trainees spend 18 h in class in all.

ABSENCES AFTER EACH COURSE (in an ordinary week, with nobody in class or on leave)
  From 2027-01-18, after #1 Dutch, #2 Billing in German
    Newly absorbed: Anouk, Jonas
    Absorbed: Anouk, Jonas, Cas, Bram, Eva

AT THE END OF THE PLAN
  Every kind of call has cover when any one agent is away.
