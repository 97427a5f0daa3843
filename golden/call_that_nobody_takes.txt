DEMAND THAT DEPENDS ON TOO FEW PEOPLE
  English billing: 14 h a week, and only Ana can take it (20 h)
    14 h short without Ana
  Danish billing: 4 h a week, and nobody can take it
    4 h short with everyone in

ABSENCES TODAY (one agent away for an ordinary week)
  With everyone in, the hub is 4 h short, and 2 h under the minimum. Absences add to that.
  Absorbed: none
  Below the minimum: Ana (12 h under)

TRAINING CALENDAR (2027-01-11 to 2027-02-05)
  #  From        To          Course  h/week  Teacher  Trainees
  1  2027-01-18  2027-01-29  Danish       8  School   Ana
  Trainees spend 16 h in class in all.

ABSENCES AFTER EACH COURSE (in an ordinary week, with nobody in class or on leave)
  From 2027-02-01, after #1 Danish
    Absorbed: none
    Below the minimum: Ana (14 h under)

WEEKS THAT FALL SHORT (with their leave, peaks and classes)
  2027-01-11 to 2027-01-15: 4 h short, and 2 h under the minimum for Danish billing
  2027-01-18 to 2027-01-29: 6 h short, 2 h of it for classes, and 2 h under the minimum for Danish billing

AT THE END OF THE PLAN
  English billing: 14 h a week, and only Ana can take it (20 h)
    14 h short without Ana
    No course on offer would bring in an agent who has hours to spare.
  Danish billing: 4 h a week, and only Ana can take it (20 h)
    4 h short without Ana
    No course on offer would bring in an agent who has hours to spare.
  Weeks still under the minimum: 3 (6 h in all)
