DEMAND THAT DEPENDS ON TOO FEW PEOPLE
  Dutch billing: 24 h a week, and only Anouk can take it (36 h)
    24 h short without Anouk
  German billing: 10 h a week, and nobody can take it
    10 h short with everyone in

ABSENCES TODAY (one agent away for an ordinary week)
  With everyone in, the hub is 10 h short. Absences add to that.
  Absorbed: Bram
  Below the minimum: Anouk (16 h under)

TRAINING CALENDAR (2027-01-11 to 2027-02-05)
  #  From        To          Course  h/week  Teacher  Trainees
  1  2027-01-11  2027-01-15  Dutch        8  School   Bram
  2  2027-01-25  2027-01-29  German      30  School   Bram
  Trainees spend 38 h in class in all.

ABSENCES AFTER EACH COURSE (in an ordinary week, with nobody in class or on leave)
  From 2027-01-18, after #1 Dutch
    Newly absorbed: Anouk
    With everyone in, the hub is 10 h short. Absences add to that.
    Absorbed: Anouk, Bram
  From 2027-02-01, after #2 German
    Absorbed: Anouk
    Minimum cover only: Bram (10 h short)

WEEKS THAT FALL SHORT (with their leave, peaks and classes)
  2027-01-11 to 2027-01-29: 10 h short; the minimum holds

ABSENCES THAT SOME WEEKS CAN'T ABSORB (with their leave, peaks and classes)
  2027-01-18 to 2027-01-22: Bram (16 h under)
  2027-01-25 to 2027-01-29: Anouk (10 h under)

AT THE END OF THE PLAN
  German billing: 10 h a week, and only Bram can take it (36 h)
    10 h short without Bram
    No course on offer would bring in an agent who has hours to spare.
