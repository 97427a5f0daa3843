DEMAND THAT DEPENDS ON TOO FEW PEOPLE
  German billing: 26 h a week, and only Jonas can take it (36 h)
    26 h short without Jonas
  Dutch billing: 24 h a week, and only Anouk can take it (36 h)
    24 h short without Anouk
  Dutch technical: 20 h a week, and only Bram can take it (36 h)
    20 h short without Bram
  German technical: 20 h a week, and only Lena can take it (36 h)
    20 h short without Lena
  French billing: 30 h a week, and 2 agents can take it (56 h)
    10 h short without Chloé

ABSENCES TODAY (one agent away for an ordinary week)
  Absorbed: Mia, Hugo, Inês, João, Marta, Rui, Sofia
  Minimum cover only: Chloé (10 h short)
  Below the minimum: Anouk (16 h under), Bram (12 h under), Jonas (18 h under), Lena (12 h under)

TRAINING CALENDAR (2027-01-11 to 2027-08-06)
  #  From        To          Course                  h/week  Teacher          Trainees
  1  2027-01-11  2027-01-15  Account basics               8  João             Bram
  2  2027-01-11  2027-02-05  Technical support           10  Inês             Jonas
  3  2027-01-18  2027-02-05  Billing                     10  Sofia            Bram, Mia
  4  2027-01-11  2027-04-02  Dutch from German            8  Language school  Jonas
  5  2027-01-11  2027-04-16  French from Portuguese       6  Hugo             Inês
  Trainees spend 288 h in class in all.

SEATS THAT AN ORDINARY WEEK DOESN'T NEED
  Without Bram in #1 Account basics: 32 h more under the minimum
  Without Bram in #3 Billing: 32 h more under the minimum

ABSENCES AFTER EACH COURSE (in an ordinary week, with nobody in class or on leave)
  From 2027-01-18, after #1 Account basics
    Absorbed: Mia, Hugo, Inês, João, Marta, Rui, Sofia
    Minimum cover only: Chloé (10 h short)
    Below the minimum: Anouk (16 h under), Bram (12 h under), Jonas (18 h under), Lena (12 h under)
  From 2027-02-08, after #2 Technical support, #3 Billing
    Newly absorbed: Jonas, Lena
    Absorbed: Jonas, Lena, Mia, Hugo, Inês, João, Marta, Rui, Sofia
    Minimum cover only: Anouk (8 h short), Chloé (10 h short)
    Below the minimum: Bram (12 h under)
  From 2027-04-05, after #4 Dutch from German
    Newly absorbed: Anouk, Bram
    Absorbed: Anouk, Bram, Jonas, Lena, Mia, Hugo, Inês, João, Marta, Rui, Sofia
    Minimum cover only: Chloé (10 h short)
  From 2027-04-19, after #5 French from Portuguese
    Newly absorbed: Chloé
    Absorbed: Anouk, Bram, Jonas, Lena, Mia, Chloé, Hugo, Inês, João, Marta, Rui, Sofia

WEEKS THAT FALL SHORT (with their leave, peaks and classes)
  2027-01-11 to 2027-02-05: 8 h short, 8 h of it for classes; the minimum holds
  2027-03-22 to 2027-04-02: 8 h short; the minimum holds

ABSENCES THAT SOME WEEKS CAN'T ABSORB (with their leave, peaks and classes)
  2027-01-11 to 2027-01-15: Chloé (4 h under), Hugo (2 h short), Inês (8 h short),
      João (16 h short), Marta (24 h short), Rui (24 h short), Sofia (24 h short)
  2027-01-18 to 2027-01-22: Chloé (4 h under), João (12 h short), Marta (8 h short),
      Rui (8 h short), Sofia (2 h short)
  2027-01-25 to 2027-01-29: Mia (4 h short), Chloé (4 h under), Hugo (2 h short), Inês (8 h short),
      João (24 h short), Marta (20 h short), Rui (20 h short), Sofia (14 h short)
  2027-02-01 to 2027-02-05: Chloé (4 h under), João (12 h short), Marta (8 h short),
      Rui (8 h short), Sofia (2 h short)
  2027-02-08 to 2027-04-16: Chloé (4 h under)

AT THE END OF THE PLAN
  Every kind of call has cover when any one agent is away.
