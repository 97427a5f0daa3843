DEMAND THAT DEPENDS ON TOO FEW PEOPLE
  None.

ABSENCES TODAY (one agent away for an ordinary week)
  Absorbed: Anouk, Eva, Mia, Bram, Hugo

TRAINING CALENDAR (2027-01-11 to 2027-02-19)
  No classes.
  Still waiting for a seat: Mia (billing), Hugo (billing), Hugo (accounts)

WEEKS THAT FALL SHORT (with their leave, peaks and classes)
  2027-02-01 to 2027-02-12: 24 h short, and 16 h under the minimum for Dutch billing

AT THE END OF THE PLAN
  Every kind of call has cover when any one agent is away.
  Weeks still under the minimum: 2 (32 h in all)
