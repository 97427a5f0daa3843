DEMAND THAT DEPENDS ON TOO FEW PEOPLE
  None.

ABSENCES TODAY (one agent away for an ordinary week)
  Absorbed: Anouk, Eva, Mia, Bram, Hugo

TRAINING CALENDAR (2027-01-11 to 2027-02-19)
  #  From        To          Course    h/week  Teacher  Trainees
  1  2027-01-11  2027-01-15  Accounts       8  Eva      Bram, Hugo (volunteer)
  2  2027-01-18  2027-01-29  Billing       10  Anouk    Bram, Hugo (volunteer)
  Trainees spend 56 h in class in all.
  Still waiting for a seat: Mia (billing)

SEATS THAT AN ORDINARY WEEK DOESN'T NEED
  Without Bram in #1 Accounts: 32 h more under the minimum
  Without Bram in #2 Billing: 32 h more under the minimum

ABSENCES AFTER EACH COURSE (in an ordinary week, with nobody in class or on leave)
  From 2027-01-18, after #1 Accounts
    Absorbed: Anouk, Eva, Mia, Bram, Hugo
  From 2027-02-01, after #2 Billing
    Absorbed: Anouk, Eva, Mia, Bram, Hugo

ABSENCES THAT SOME WEEKS CAN'T ABSORB (with their leave, peaks and classes)
  2027-02-01 to 2027-02-12: Bram (4 h under)

AT THE END OF THE PLAN
  Every kind of call has cover when any one agent is away.
