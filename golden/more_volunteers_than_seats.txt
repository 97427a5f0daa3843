DEMAND THAT DEPENDS ON TOO FEW PEOPLE
  Dutch billing: 24 h a week, and only Anouk can take it (36 h)
    24 h short without Anouk

ABSENCES TODAY (one agent away for an ordinary week)
  Absorbed: Marta, Rui, Bram, Sofia
  Below the minimum: Anouk (16 h under)

TRAINING CALENDAR (2027-01-11 to 2027-02-05)
  #  From        To          Course   h/week  Teacher  Trainees
  1  2027-01-11  2027-01-22  Billing      18  School   Bram, Marta (volunteer), Rui (volunteer)
  Trainees spend 108 h in class in all.
  Still waiting for a seat: Rui (Dutch), Bram (technical), Sofia (billing), Sofia (Dutch)

ABSENCES AFTER EACH COURSE (in an ordinary week, with nobody in class or on leave)
  From 2027-01-25, after #1 Billing
    Newly absorbed: Anouk
    Absorbed: Marta, Anouk, Rui, Bram, Sofia

WEEKS THAT FALL SHORT (with their leave, peaks and classes)
  2027-01-11 to 2027-01-22: 6 h short, 6 h of it for classes; the minimum holds

ABSENCES THAT SOME WEEKS CAN'T ABSORB (with their leave, peaks and classes)
  2027-01-11 to 2027-01-22: Marta (12 h short), Rui (12 h short), Sofia (30 h short)

AT THE END OF THE PLAN
  Every kind of call has cover when any one agent is away.
