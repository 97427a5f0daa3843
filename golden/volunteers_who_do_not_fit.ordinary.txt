DEMAND THAT DEPENDS ON TOO FEW PEOPLE
  Dutch billing: 24 h a week, and only Anouk can take it (36 h)
    24 h short without Anouk

ABSENCES TODAY (one agent away for an ordinary week)
  Absorbed: Bram, Marta, Hugo, Rui, Sofia, Mia
  Below the minimum: Anouk (16 h under)

TRAINING CALENDAR (2027-01-11 to 2027-02-05)
  #  From        To          Course   h/week  Teacher  Trainees
  1  2027-01-11  2027-01-22  Billing      10  School   Bram, Mia (volunteer)
  Trainees spend 40 h in class in all.
  Still waiting for a seat: Marta (billing), Hugo (billing), Rui (billing), Sofia (billing)

ABSENCES AFTER EACH COURSE (in an ordinary week, with nobody in class or on leave)
  From 2027-01-25, after #1 Billing
    Newly absorbed: Anouk
    Absorbed: Anouk, Bram, Marta, Hugo, Rui, Sofia, Mia

AT THE END OF THE PLAN
  Every kind of call has cover when any one agent is away.
