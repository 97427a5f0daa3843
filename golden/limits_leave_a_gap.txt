DEMAND THAT DEPENDS ON TOO FEW PEOPLE
  Dutch billing: 24 h a week, and only Anouk can take it (36 h)
    24 h short without Anouk

ABSENCES TODAY (one agent away for an ordinary week)
  Absorbed: Bram, Eva
  Below the minimum: Anouk (16 h under)

TRAINING CALENDAR (2027-01-11 to 2027-02-05)
  #  From        To          Course   h/week  Teacher  Trainees
  1  2027-01-11  2027-01-22  Billing      10  Anouk    Eva
  Trainees spend 20 h in class in all.

ABSENCES AFTER EACH COURSE (in an ordinary week, with nobody in class or on leave)
  From 2027-01-25, after #1 Billing
    Absorbed: Bram, Eva
    Minimum cover only: Anouk (4 h short)

AT THE END OF THE PLAN
  Dutch billing: 24 h a week, and 2 agents can take it (56 h)
    4 h short without Anouk
    Training would help, but the planner found none that fits the dates, cover and limits on study.
