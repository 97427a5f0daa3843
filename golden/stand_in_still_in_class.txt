DEMAND THAT DEPENDS ON TOO FEW PEOPLE
  Dutch billing: 30 h a week, and only Anouk can take it (36 h)
    30 h short without Anouk
  German billing: 20 h a week, and only Jonas can take it (36 h)
    20 h short without Jonas

ABSENCES TODAY (one agent away for an ordinary week)
  Absorbed: Bram
  Below the minimum: Anouk (25 h under), Jonas (10 h under)

TRAINING CALENDAR (2027-01-11 to 2027-02-12)
  #  From        To          Course   h/week  Teacher  Trainees
  1  2027-01-11  2027-01-15  Billing      10  School   Bram
  2  2027-01-11  2027-02-05  German       20  School   Bram
  Trainees spend 90 h in class in all.

ABSENCES AFTER EACH COURSE (in an ordinary week, with nobody in class or on leave)
  From 2027-01-18, after #1 Billing
    Newly absorbed: Anouk
    Absorbed: Anouk, Bram
    Below the minimum: Jonas (10 h under)
  From 2027-02-08, after #2 German
    Newly absorbed: Jonas
    Absorbed: Anouk, Bram, Jonas

ABSENCES THAT SOME WEEKS CAN'T ABSORB (with their leave, peaks and classes)
  2027-01-18 to 2027-02-05: Anouk (5 h under)

AT THE END OF THE PLAN
  Every kind of call has cover when any one agent is away.
