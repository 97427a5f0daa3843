# Notes

## Rules that must always hold
1. An agent's hours are never counted toward two kinds of call at once, or toward calls and a class.
2. Nobody takes calls with a skill, teaches it or builds on it before the Monday after its course ends.
3. Taking a week's teachers and trainees off the phones, all together, never adds an hour to what
   that week is under its minimum. So a week that would meet its minimum still meets it. Both counts
   use that week's leave and demand, and the skills that people have by then, from the plan too.
4. A class is taught by one of the course's teachers, has no more trainees than seats, and fits in
   the plan's weeks. It can be held on the weekdays when none of its people is on leave. Someone may
   be in several classes in a week, but for any choice of weekdays, those that can be held only within
   them have to fit in a fifth of that person's hours for each day, unrounded. An exact fit is allowed.
5. I'm told that the hub can absorb an absence exactly when it can.
6. Nobody is sent on a course that the plan could do without. A seat stays only if taking it out
   would leave an ordinary week less covered, add hours under the minimum, or break a rule.
   Volunteers keep their seats, and don't count when the others are judged.
7. Every group of demand that's short with everyone in, or that an absence leaves short, is listed.
8. Nothing that the hub's file says is left out: no prerequisite, spell of leave, special week, limit
   on study or wish.
9. An agent who's called absorbed is listed for a week exactly when that week, as planned, can't
   absorb their absence. One under "Minimum cover only" is listed exactly when their absence adds to
   its hours under the minimum. The list that counts is the latest one dated on or before its Monday,
   or else today's.
10. Nobody studies beyond their weekly or total limit. Teaching doesn't count.
11. `plan` never leaves an ordinary week less covered at its end, or more hours under the minimum in
    all, than `plan --ordinary` does. Volunteers count on neither side.
12. Volunteers never add or move a class, change its teacher, or take another trainee's seat. Each
    wants what the class teaches, lacks it, and has no other seat for it. So a file with no `wants`
    gets no volunteers, and no line about waiting.

## Other rules that a user would notice

### The file and its hours
- Names match whatever their case. A name that's unknown or declared twice, an unknown field, and
  special weeks that overlap are refused.
- `"study": {}` sets no limit. `null` is refused for `study` and for `wants`, and a trainer can't have
  even an empty one of either.
- Everyone's hours are spread evenly over the week, and part-timers can't move theirs. So each weekday
  of leave takes a fifth of that week's hours, and what's left is rounded down. Leave on a Saturday or
  a Sunday takes none. A class takes only its course's weekly hours.

### Choosing the training
- For an ordinary week, training for the minimum cover is chosen before training for the full demand.
  Within each, the most hours of cover for each trainee's hour in class comes first at every choice,
  given the training chosen so far. Prerequisites and a teacher's training count as hours in class,
  but a new teacher's own cover doesn't count.
- If the worth is equal, training that seats an agent on long leave comes last, even as a
  teacher-to-be. After that, the shortest courses for prerequisites and teachers are preferred, and
  then the training that ends first.
- For the plan's own weeks, the most hours under the minimum saved for each trainee's hour in class
  comes first, counting prerequisites and any teacher's training, and part of a gap counts. If that
  makes room for more training for an ordinary week, it's booked too.
- A teacher is trained for someone only if that gives them the skill sooner than any course that they
  could take anyway, for no more of their hours, or leaves a teacher for the call's other half.
- An agent moves to another class only if it teaches the same skill sooner, as part of training that
  saves hours under the minimum. The seat that they give up no longer counts toward their limits.
  A move is ranked by all the hours of the new course, with no credit for that seat, and one to an
  earlier class of the same course costs nothing.

### Dates and seats
- A class gets the earliest dates that keep the rules, even if that leaves calls above the minimum
  unanswered. A trainee takes a free seat before a new class opens on the same dates.
- A new skill can make a trainee needed in a later short week, when they're booked for another class.
  That class keeps its dates, and the new one gets dates that don't finish before that week. A
  volunteer whose new skill would do that to anyone is passed over.
- Empty seats are offered once, so a seat isn't offered again to someone who was passed over. The
  order of an agent's `wants` gives no priority.
- The planner doesn't run again once volunteers are in. So a group can be left with "training would
  help" when it's only a volunteer's new skill that would make that training possible.

### The report
- A gap that's there with everyone in is printed beside the absences.
- Classes that end in the same week share one list of absences.
- An absence from one of the plan's weeks lasts all of it. Every class still takes the hours of its
  other people, even if it's the teacher who's away.
- A seat is listed as one that an ordinary week doesn't need if, without it and all the seats that
  then lack a prerequisite or a qualified teacher, an ordinary week is covered just as well and the
  plan's weeks have more hours under the minimum. No other teacher steps in, and no class moves. So
  `plan --ordinary` can list one too, if its trainee covers the phones during a later class.
- Limits on study play no part in whether training "would help" a group.
