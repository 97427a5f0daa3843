DEMAND THAT DEPENDS ON TOO FEW PEOPLE
  Dutch billing: 24 h a week, and only Anouk can take it (36 h)
    24 h short without Anouk
  German billing: 20 h a week, and only Jonas can take it (36 h)
    20 h short without Jonas

ABSENCES TODAY (one agent away for an ordinary week)
  Absorbed: Bram
  Below the minimum: Anouk (16 h under), Jonas (10 h under)

TRAINING CALENDAR (2027-01-11 to 2027-03-05)
  #  From        To          Course  h/week  Teacher  Trainees
  1  2027-01-11  2027-01-22  Dutch        8  School   Bram
  2  2027-01-25  2027-02-12  German       8  School   Bram
  Trainees spend 40 h in class in all.

ABSENCES AFTER EACH COURSE (in an ordinary week, with nobody in class or on leave)
  From 2027-01-25, after #1 Dutch
    Newly absorbed: Anouk
    Absorbed: Anouk, Bram
    Below the minimum: Jonas (10 h under)
  From 2027-02-15, after #2 German
    Newly absorbed: Jonas
    Absorbed: Anouk, Jonas, Bram

AT THE END OF THE PLAN
  Every kind of call has cover when any one agent is away.
