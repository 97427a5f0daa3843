DEMAND THAT DEPENDS ON TOO FEW PEOPLE
  English technical: 31 h a week, and only Marta can take it (40 h)
    31 h short without Marta
  French technical: 30 h a week, and only Luc can take it (40 h)
    30 h short without Luc
  Dutch billing: 20 h a week, and only Anouk can take it (40 h)
    20 h short without Anouk

ABSENCES TODAY (one agent away for an ordinary week)
  Absorbed: Bram
  Below the minimum: Anouk (10 h under), Marta (31 h under), Luc (30 h under)

TRAINING CALENDAR (2027-01-11 to 2027-01-29)
  #  From        To          Course   h/week  Teacher  Trainees
  1  2027-01-11  2027-01-15  Billing      10  School   Bram, Luc (volunteer)
  Trainees spend 20 h in class in all.
  Still waiting for a seat: Marta (billing)

ABSENCES AFTER EACH COURSE (in an ordinary week, with nobody in class or on leave)
  From 2027-01-18, after #1 Billing
    Newly absorbed: Anouk
    Absorbed: Anouk, Bram
    Below the minimum: Marta (31 h under), Luc (30 h under)

AT THE END OF THE PLAN
  English technical: 31 h a week, and only Marta can take it (40 h)
    31 h short without Marta
    No course on offer would bring in an agent who has hours to spare.
  French technical: 30 h a week, and only Luc can take it (40 h)
    30 h short without Luc
    No course on offer would bring in an agent who has hours to spare.
