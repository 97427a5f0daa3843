DEMAND THAT DEPENDS ON TOO FEW PEOPLE
  Dutch billing: 24 h a week, and only Anouk can take it (36 h)
    24 h short without Anouk

ABSENCES TODAY (one agent away for an ordinary week)
  Absorbed: Bram, Luc, Manon, Zoe
  Below the minimum: Anouk (16 h under)

TRAINING CALENDAR (2027-01-11 to 2027-02-12)
  #  From        To          Course   h/week  Teacher  Trainees
  1  2027-01-11  2027-01-22  Billing       5  School   Bram, Zoe (volunteer)
  Trainees spend 20 h in class in all.

ABSENCES AFTER EACH COURSE (in an ordinary week, with nobody in class or on leave)
  From 2027-01-25, after #1 Billing
    Newly absorbed: Anouk
    Absorbed: Anouk, Bram, Luc, Manon, Zoe

ABSENCES THAT SOME WEEKS CAN'T ABSORB (with their leave, peaks and classes)
  2027-02-01 to 2027-02-05: Luc (4 h under), Manon (4 h under), Zoe (8 h short)

AT THE END OF THE PLAN
  Every kind of call has cover when any one agent is away.
