DEMAND THAT DEPENDS ON TOO FEW PEOPLE
  Dutch billing: 24 h a week, and only Anouk can take it (36 h)
    24 h short without Anouk

ABSENCES TODAY (one agent away for an ordinary week)
  Absorbed: Bram
  Below the minimum: Anouk (16 h under)

TRAINING CALENDAR (2027-01-11 to 2027-01-29)
  No classes.

WEEKS THAT FALL SHORT (with their leave, peaks and classes)
  2027-01-18 to 2027-01-22: 14 h short, and 4 h under the minimum for Dutch billing

AT THE END OF THE PLAN
  Dutch billing: 24 h a week, and only Anouk can take it (36 h)
    24 h short without Anouk
    Training would help, but the planner found no dates with enough weeks, hours and minimum cover.
  Weeks still under the minimum: 1 (4 h in all)
