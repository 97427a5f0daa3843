DEMAND THAT DEPENDS ON TOO FEW PEOPLE
  Dutch billing: 30 h a week, and only Anouk can take it (40 h)
    30 h short without Anouk

ABSENCES TODAY (one agent away for an ordinary week)
  Absorbed: Marta, Rui, Bram
  Below the minimum: Anouk (20 h under)

TRAINING CALENDAR (2027-01-11 to 2027-02-12)
  #  From        To          Course   h/week  Teacher  Trainees
  1  2027-01-11  2027-01-15  Billing       8  School   Bram
  Trainees spend 8 h in class in all.

ABSENCES AFTER EACH COURSE (in an ordinary week, with nobody in class or on leave)
  From 2027-01-18, after #1 Billing
    Absorbed: Marta, Rui, Bram
    Minimum cover only: Anouk (10 h short)

ABSENCES THAT SOME WEEKS CAN'T ABSORB (with their leave, peaks and classes)
  2027-01-25 to 2027-01-29: Marta (10 h short), Anouk (8 h under), Rui (10 h short)
  2027-02-01 to 2027-02-05: Anouk (20 h under)

AT THE END OF THE PLAN
  Dutch billing: 30 h a week, and 2 agents can take it (60 h)
    10 h short without Anouk
    No course on offer would bring in an agent who has hours to spare.
