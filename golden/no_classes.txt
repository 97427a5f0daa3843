DEMAND THAT DEPENDS ON TOO FEW PEOPLE
  None.

ABSENCES TODAY (one agent away for an ordinary week)
  Absorbed: Marta, Rui, Sofia, Jonas, Hugo

TRAINING CALENDAR (2027-01-11 to 2027-02-26)
  No classes.

WEEKS THAT FALL SHORT (with their leave, peaks and classes)
  2027-02-15 to 2027-02-19: 14 h short, and 4 h under the minimum for English billing

ABSENCES THAT SOME WEEKS CAN'T ABSORB (with their leave, peaks and classes)
  2027-01-11 to 2027-01-15: Rui (16 h short), Sofia (12 h short), Jonas (6 h short)
  2027-01-18 to 2027-01-29: Marta (4 h under), Sofia (20 h short), Jonas (14 h short)
  2027-02-08 to 2027-02-12: Marta (4 h under), Sofia (20 h short), Jonas (14 h short)
  2027-02-15 to 2027-02-19: Marta (40 h under), Rui (40 h under), Sofia (36 h under),
      Jonas (30 h under), Hugo (10 h under)

AT THE END OF THE PLAN
  Every kind of call has cover when any one agent is away.
  Weeks still under the minimum: 1 (4 h in all)
