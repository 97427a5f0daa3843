# Notes

## Open questions about the spec
- **Should anyone be trained just for leave that's already booked?** Nobody is, as training is chosen
  for an ordinary week. So Lisbon's Dutch billing is 16 h under its minimum from 2027-03-22 to
  2027-04-02, while Anouk is away and Jonas is still learning Dutch. Bram could cover that minimum
  after 38 h in class. The alternative is to count the plan's own short weeks when choosing training.

## Rules that must always hold
1. An agent's hours are never counted toward two kinds of call at once, or toward calls and a class.
2. Nobody takes calls with a skill, teaches it or builds on it before finishing its course.
3. Taking a week's teachers and trainees off the phones, all together, never adds an hour to what
   that week is under its minimum. So a week that would meet its minimum still meets it. Both counts
   use that week's leave and demand, and the skills that people have by then, from the plan too.
4. A class is taught by one of the course's teachers, has no more trainees than seats, and fits
   in the plan's weeks, in everyone's working hours and in the days that they're all at work.
5. I'm told that the hub can absorb an absence exactly when it can.
6. Nobody is sent on a course that the plan could do without.
7. Every group of demand that's short with everyone in, or that an absence leaves short, is listed.
8. Nothing that the hub's file says is left out: no prerequisite, spell of leave or special week.
9. An agent who's called absorbed is listed for a week exactly when that week, as planned, can't
   absorb their absence. The list that counts is the latest one dated on or before its Monday, or
   else today's.

## Other rules that a user would notice
- The absences today and after each course are for an ordinary week: usual demand, and nobody else on
  leave or in class. Training is chosen for that week, so nobody is trained just for leave or a peak.
- An absence from one of the plan's weeks lasts all of it. Every class still takes the hours of its
  other people, even if it's the teacher who's away.
- An absence is absorbed if it leaves no more hours unanswered than there are with everyone in. A gap
  that's there anyway is printed beside the absences.
- Training for the minimum cover is chosen before training for the full demand. Within each, the most
  hours of cover for each trainee's hour in class comes first.
- A longer course for a prerequisite, or a teacher who isn't the quickest to get, is only tried once
  no shorter training has dates.
- A class gets the earliest dates that keep the rules, even if that leaves calls above the minimum
  unanswered. The plan lists those weeks.
- A new skill can make a trainee needed in a later short week, when they're booked for another class.
  That class keeps its dates, and the new one gets dates that don't finish before that week.
- A course takes only its weekly hours, and the time of day is left to the manager. Everyone's hours
  are spread evenly over the week, and part-timers can't move theirs.
- A class runs in consecutive weeks, and its skill counts from the Monday after it ends.
- Classes that end in the same week share one list of absences.
- Someone may be in several classes in a week, if their hours allow.
- A trainee takes a free seat before a new class opens on the same dates. A new class goes to the
  teacher whose time costs the fewest calls in its first week.
- Each weekday of leave takes a fifth of that week's hours, and what's left is rounded down. Leave on
  a Saturday or a Sunday takes none. A class has to fit in each of its people's fifths for the days
  on which none of them is on leave.
- Names match whatever their case. A name that's unknown or declared twice, an unknown field, and
  special weeks that overlap are refused.
