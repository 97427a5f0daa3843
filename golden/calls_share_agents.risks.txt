DEMAND THAT DEPENDS ON TOO FEW PEOPLE
  English billing: 45 h a week, and 2 agents can take it (70 h)
    15 h short without Marta
  English billing + English technical: 80 h a week, and 3 agents can take it (100 h)
    10 h short without any one of Rui, Sofia
  English technical: 35 h a week, and 2 agents can take it (70 h)
    5 h short without Marta

ABSENCES TODAY (one agent away for an ordinary week)
  Absorbed: none
  Minimum cover only: Marta (20 h short), Rui (10 h short), Sofia (10 h short)
