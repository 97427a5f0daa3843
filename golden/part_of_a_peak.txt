DEMAND THAT DEPENDS ON TOO FEW PEOPLE
  None.

ABSENCES TODAY (one agent away for an ordinary week)
  Absorbed: Marta, Rui, Hugo, Luc, Manon, Zoe

TRAINING CALENDAR (2027-01-11 to 2027-02-19)
  #  From        To          Course   h/week  Teacher  Trainees
  1  2027-01-11  2027-01-22  Billing       5  School   Hugo
  Trainees spend 10 h in class in all.

SEATS THAT AN ORDINARY WEEK DOESN'T NEED
  Without Hugo in #1 Billing: 10 h more under the minimum

ABSENCES AFTER EACH COURSE (in an ordinary week, with nobody in class or on leave)
  From 2027-01-25, after #1 Billing
    Absorbed: Marta, Rui, Hugo, Luc, Manon, Zoe

WEEKS THAT FALL SHORT (with their leave, peaks and classes)
  2027-01-11 to 2027-01-15: 10 h short, and 4 h under the minimum for English billing
  2027-02-01 to 2027-02-05: 10 h short, and 5 h under the minimum for English billing
  2027-02-08 to 2027-02-12: 8 h short; the minimum holds

ABSENCES THAT SOME WEEKS CAN'T ABSORB (with their leave, peaks and classes)
  2027-01-11 to 2027-01-15: Marta (40 h under), Rui (40 h under)
  2027-02-01 to 2027-02-05: Marta (40 h under), Rui (40 h under), Hugo (10 h under)
  2027-02-08 to 2027-02-12: Luc (36 h under), Manon (36 h under)

AT THE END OF THE PLAN
  Every kind of call has cover when any one agent is away.
  Weeks still under the minimum: 2 (9 h in all)
