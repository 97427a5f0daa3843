DEMAND THAT DEPENDS ON TOO FEW PEOPLE
  Dutch billing: 20 h a week, and only Anouk can take it (40 h)
    20 h short without Anouk
  English technical: 20 h a week, and only Bram can take it (20 h)
    20 h short without Bram

ABSENCES TODAY (one agent away for an ordinary week)
  Absorbed: Cas
  Below the minimum: Anouk (20 h under), Bram (20 h under)

TRAINING CALENDAR (2027-01-11 to 2027-04-30)
  #  From        To          Course     h/week  Teacher  Trainees
  1  2027-01-11  2027-01-15  Technical      10  School   Cas
  2  2027-01-18  2027-01-22  Billing         8  School   Bram
  Trainees spend 18 h in class in all.

ABSENCES AFTER EACH COURSE (in an ordinary week, with nobody in class or on leave)
  From 2027-01-18, after #1 Technical
    Newly absorbed: Bram
    Absorbed: Bram, Cas
    Below the minimum: Anouk (20 h under)
  From 2027-01-25, after #2 Billing
    Newly absorbed: Anouk
    Absorbed: Anouk, Bram, Cas

ABSENCES THAT SOME WEEKS CAN'T ABSORB (with their leave, peaks and classes)
  2027-01-18 to 2027-01-22: Cas (8 h under)

AT THE END OF THE PLAN
  Every kind of call has cover when any one agent is away.
