# Notes

## Open questions about the spec
- **What if a week misses its minimum cover even with no class in it,** because of leave or a peak?
  There's then no intact minimum to leave, so no class runs that week. The other reading, that a
  class may run if it makes nothing worse, would train sooner but take people off the phones in
  the hub's worst weeks. A kind of call that nobody can take yet therefore needs a minimum of 0.
- **Does a course take people off the phones for the whole week?** Here it takes only the course's
  weekly hours. Hours are counted by the week, so the time of day is left to the manager.
- **Can part-timers move their hours to suit a class?** Here everyone's hours are spread evenly over
  the week, so a 10-hour class for someone on 20 hours needs three days on which none of its people
  is on leave. If they can, fewer days would do, and some classes could run sooner.
- **How many people are away, and when?** An absence is one agent away for a whole ordinary week:
  usual demand, and nobody else on leave or in class. Leave and special weeks decide when classes
  can run, but nobody is trained just for them.
- **Should the absences after a course allow for classes that are still running?** They don't, as
  their heading says. So Anouk can be "absorbed" from the day that Bram has learned billing, though
  his German class takes 20 of his 40 hours for 11 more weeks, and her 30 hours of calls fit only if
  he skips it. The alternative is to list absences week by week, with each week's classes and leave.

## Rules that must always hold
1. An agent's hours are never counted toward two kinds of call at once, or toward calls and a class.
2. Nobody takes calls with a skill, teaches it or builds on it before finishing its course.
3. A class runs only in weeks whose minimum cover holds with its teacher and trainees off the phones.
4. A class is taught by one of the course's teachers, has no more trainees than seats, and fits
   in the plan's weeks, in everyone's working hours and in the days that they're all at work.
5. I'm told that the hub can absorb an absence exactly when it can.
6. Nobody is sent on a course that the plan could do without.
7. Every group of demand that's short with everyone in, or that an absence leaves short, is listed.
8. Nothing that the hub's file says is left out: no prerequisite, spell of leave or special week.

## Other rules that a user would notice
- An absence is absorbed if it leaves no more hours unanswered than there are with everyone in. A gap
  that's there anyway is printed beside the absences.
- Training for the minimum cover is chosen before training for the full demand. Within each, the most
  hours of cover for each trainee's hour in class comes first.
- A longer course for a prerequisite, or a teacher who isn't the quickest to get, is only tried once
  no shorter training has dates.
- A class gets the earliest dates that keep the rules, even if that leaves calls above the minimum
  unanswered. The plan lists those weeks.
- A class runs in consecutive weeks, and its skill counts from the Monday after it ends.
- Classes that end in the same week share one list of absences.
- Someone may be in several classes in a week, if their hours allow.
- A trainee takes a free seat before a new class opens on the same dates. A new class goes to the
  teacher whose time costs the fewest calls in its first week.
- Each weekday of leave takes a fifth of that week's hours, and what's left is rounded down. Leave on
  a Saturday or a Sunday takes none. A class has to fit in each of its people's fifths for the days
  on which none of them is on leave.
- Names match whatever their case. A name that's unknown or declared twice, an unknown field, and
  special weeks that overlap are refused.
