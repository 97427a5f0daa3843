DEMAND THAT DEPENDS ON TOO FEW PEOPLE
  None.

ABSENCES TODAY (one agent away for an ordinary week)
  Absorbed: Anouk, Eva, Bram, Jonas

TRAINING CALENDAR (2027-01-11 to 2027-02-05)
  #  From        To          Course             h/week  Teacher  Trainees
  1  2027-01-11  2027-01-15  Billing in German       8  School   Jonas
  2  2027-01-18  2027-01-22  Billing                 8  Jonas    Bram
  Trainees spend 16 h in class in all.

SEATS THAT AN ORDINARY WEEK DOESN'T NEED
  Without Jonas in #1 Billing in German: 16 h more under the minimum
  Without Bram in #2 Billing: 16 h more under the minimum

ABSENCES AFTER EACH COURSE (in an ordinary week, with nobody in class or on leave)
  From 2027-01-18, after #1 Billing in German
    Absorbed: Anouk, Eva, Bram, Jonas
  From 2027-01-25, after #2 Billing
    Absorbed: Anouk, Eva, Bram, Jonas

ABSENCES THAT SOME WEEKS CAN'T ABSORB (with their leave, peaks and classes)
  2027-02-01 to 2027-02-05: Bram (16 h under)

AT THE END OF THE PLAN
  Every kind of call has cover when any one agent is away.
