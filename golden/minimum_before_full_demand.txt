DEMAND THAT DEPENDS ON TOO FEW PEOPLE
  German technical: 14 h a week, and only Jonas can take it (40 h)
    14 h short without Jonas
  Dutch billing: 12 h a week, and only Anouk can take it (20 h)
    12 h short without Anouk

ABSENCES TODAY (one agent away for an ordinary week)
  Absorbed: Sofia, Bram
  Minimum cover only: Jonas (14 h short)
  Below the minimum: Anouk (5 h under)

TRAINING CALENDAR (2027-01-11 to 2027-02-12)
  #  From        To          Course     h/week  Teacher  Trainees
  1  2027-01-11  2027-01-29  Billing        10  Sofia    Bram
  2  2027-02-01  2027-02-05  Technical      10  Jonas    Bram
  Trainees spend 40 h in class in all.

ABSENCES AFTER EACH COURSE (in an ordinary week, with nobody in class or on leave)
  From 2027-02-01, after #1 Billing
    Newly absorbed: Anouk
    Absorbed: Anouk, Sofia, Bram
    Minimum cover only: Jonas (14 h short)
  From 2027-02-08, after #2 Technical
    Newly absorbed: Jonas
    Absorbed: Anouk, Jonas, Sofia, Bram

ABSENCES THAT SOME WEEKS CAN'T ABSORB (with their leave, peaks and classes)
  2027-02-01 to 2027-02-05: Anouk (7 h short)

AT THE END OF THE PLAN
  Every kind of call has cover when any one agent is away.
