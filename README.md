# cover

Plans months of language and product training for a support hub, so that every kind of call has
cover when someone is away. It finds the groups of demand that depend on too few people, picks
trainees, teachers and dates, and says which absences the hub can absorb after each course, and in
which weeks it can't. It trains for an ordinary week first, and then for any of the plan's own weeks
that booked leave or a peak leaves under the minimum. Seats that are left go to volunteers.

    stet build -o cover
    ./cover risks examples/lisbon.json   # what depends on too few people today
    ./cover plan examples/lisbon.json    # that, and the training to mend it
    ./cover plan --ordinary examples/lisbon.json   # the same, but training only for an ordinary week

Here is part of the plan. [examples/lisbon.txt](examples/lisbon.txt) has all of it.

    Dutch billing: 24 h a week, and only Anouk can take it (36 h)
      24 h short without Anouk

    #  From        To          Course                  h/week  Teacher          Trainees
    3  2027-01-18  2027-02-05  Billing                     10  Sofia            Bram, Mia
    4  2027-01-11  2027-04-02  Dutch from German            8  Language school  Jonas

    SEATS THAT AN ORDINARY WEEK DOESN'T NEED
      Without Bram in #3 Billing: 32 h more under the minimum

    From 2027-04-05, after #4 Dutch from German
      Newly absorbed: Anouk, Bram

    ABSENCES THAT SOME WEEKS CAN'T ABSORB (with their leave, peaks and classes)
      2027-01-18 to 2027-01-22: Chloé (4 h under), João (12 h short), Marta (8 h short),
          Rui (8 h short), Sofia (2 h short)

"Absorbed" and "Minimum cover only" are for an ordinary week, so look at that last section before you
grant leave. It gives the hours that a week's absence would add: `under` the minimum, or else `short`
of the full demand. An agent with minimum cover only is there just for hours `under`, and one who's
"Below the minimum" never is. Look at the calendar too: "absorbed" is about calls, and doesn't mean
that the classes an agent teaches or takes can go on without them.

An agent is on long leave if leave takes more than half of the plan's weekdays. Of training for an
ordinary week that has dates and is worth the same, any that seats such an agent comes last. But they
still count as present in an ordinary week, and are trained if that gives more cover for each hour.

A seat's hours include those of any seats that build on it, so don't add them up. If any week is
still under its minimum, the last line says how many are, and by how many hours in all.

Once the training is chosen, each class's empty seats go to agents whose `wants` has its skill, in the
calendar's order and then the file's. A volunteer keeps the same rules as any trainee, so one who
can't be spared from the minimum waits, even if there's a seat.

    1  2027-01-11  2027-01-22  Billing      18  School   Bram, Marta (volunteer), Rui (volunteer)
    Trainees spend 108 h in class in all.
    Still waiting for a seat: Rui (Dutch), Bram (technical), Sofia (billing), Sofia (Dutch)

Volunteers may drop out, so no other seat is given up for their sake, and the section on seats ignores
them. The rest of the report counts on them. If one does drop out, take out their wish and plan again.

It exits with 0 once it has printed a report, even one with gaps left, with 1 for a mistake in the
hub's file, with 2 for a wrong command or a file that it can't read, and with 3 if output was lost.
A closed pipe, as with `| head`, ends it with 141.

## The hub's file
It's JSON, like [examples/lisbon.json](examples/lisbon.json). Hours are whole hours a week, and dates
look like `2027-01-11`. A field with a `?` can be left out.

| Field | What it holds |
|-|-|
| `start`, `weeks` | The plan's first Monday, and its length. |
| `languages`, `skills` | The name of every language and product skill. |
| `agents` | Each one's `name`, `hours`, `languages?`, `skills?` and `leave?`, a list of `from` and `to` dates, `study?`, and `wants?`, the languages and skills that they'd like to learn. |
| `trainers?` | The same, for those who teach but take no calls, such as a language school. They can't have `study` or `wants`. |
| `demand` | Each kind of call's `language` and `skill` (an agent needs both), its usual `hours`, and the `minimum` that classes must leave. `special?` lists peaks and lulls, each with `from` (a Monday), `weeks`, `hours` and `minimum`. |
| `courses?` | Each one's `name`, the language or skill that it `teaches`, its `prerequisites?`, `weeks`, `hours`, `seats` and `teachers`. An agent who's listed but lacks the skill can teach once they've learned it. Trainers take no courses. |
| `study?` | The most hours that one agent may spend as a trainee in any week (`weekly?`) and in the whole plan (`total?`). Teaching doesn't count, and 0 means no training. An agent's own field replaces the hub's, and with neither there's no limit. |

Classes may run in a week that misses its minimum, so long as they leave it no more hours under than
it would be with none of them running. So a kind of call that nobody can take yet can have its real
minimum.

## What you can rely on
Cover is counted by the week. Nothing here promises that calls are answered on a given day, even if
leave forces a class onto that day.

**Proved,** for every run that prints a report. Nothing proves that a run ends, or never panics.
- Reading the file loses and adds nothing: every person's hours, skills, leave, limits on study and
  wishes, every call's demand and special weeks, and every course with all of its prerequisites and
  teachers. The proof starts from the decoded JSON.
- A week's hours are what all of a person's leave leaves them, and its demand is that of the special
  weeks that it's in, or else the usual one.
- Wherever the program shares out a week's hours, each of an agent's hours goes to at most one kind of
  call, and a call's cover is just the hours that it was given. In each week that a report
  describes, agents offer just the hours that leave and classes leave them, and no other way to
  share those out would leave fewer calls unanswered.
- An absence is judged absorbed exactly when the others could leave no more hours unanswered than
  with everyone in, both of the minimum and of the full demand. The hours that it costs are exact.
  That's for an ordinary week, with nobody in class or on leave.
- The absences from a given Monday count just the skills that people have by then.
- An agent whom an ordinary week could absorb, with the skills that people have by then, is listed for
  one of the plan's weeks exactly when that week as planned can't absorb them. One with minimum cover
  only is listed exactly when their absence adds to its hours under the minimum. Nobody else is listed,
  and the hours that each absence costs are exact.
- Every call that an ordinary week leaves short is put in a group. A group is listed if it's short
  with everyone in, or if an agent who could take one of its calls adds to the gap by being away.
  Which other calls belong in a group is only tested, and so is the verdict that rests on it, "Every
  kind of call has cover". So are a group's hours, and that no other group is listed.
- The hours that each week is under its minimum are exact. Counting and adding them for the last line
  is only tested.
- Volunteers add or move no class, change no teacher and take nobody's seat. Each wants what their
  class teaches, lacks it, and has no other seat for it. If nobody has a wish, the calendar is just
  the planner's. Who gets a seat, and that nobody who fits is passed over, are only tested.
- A wish is still waiting exactly when the agent neither has the skill nor learns it in the plan.
  The list's order is only tested.

These proofs stop at the values that a report is made from. Handing the hub on from the file, and
each value to the right section, is only tested, and so is the wording.

**Checked on every run,** by a check that's proved to accept only such calendars. If it failed, the
program would stop and print no plan. The calendar is checked without and with its volunteers.
- Every teacher has the skill, and every trainee the prerequisites, before their class starts.
- Classes never leave a week further under its minimum than it would be with none running, so a week
  that would meet its minimum still does. Any call that an agent in class could take can still get
  its minimum. This counts the skills from classes that have ended, volunteers' too, so it may not
  hold if a volunteer drops out.
- Every class is of one of the hub's courses, has one of its teachers, and ends within the plan. Its
  trainees are agents other than the teacher, with a seat each.
- Nobody's classes need more hours than they work on the days when those classes can be held. A class
  can be held on the weekdays when none of its people is on leave, and a day has a fifth of someone's
  weekly hours. This is checked person by person, and the timetable is left to the manager. So nothing
  promises that one timetable suits everyone at once.
- Nobody studies beyond their weekly or total limit.
- `plan` leaves no more hours under the minimum in all than `plan --ordinary` does. At its end, an
  ordinary week is covered at least as well, with everyone in and with any one agent away. This
  one leaves volunteers out, on both sides.

**Only tested,** mostly against a slow model on generated hubs of up to nine people and five kinds of
call:
- A good file is accepted and a bad one refused.
- The check accepts every calendar that keeps the rules.
- At every choice for an ordinary week, no seat that has dates gives more cover for each hour in class
  than the training that's chosen, and nor do two in a row. An agent on long leave is only seated if
  no other is worth as much. An agent is trained to teach a class that would help and has no other
  teacher.
- Before volunteers join, no seat is needless, and no class could start sooner or join another. No
  further class or move would help, alone or after one that supplies its prerequisite, its teacher or
  the call's other skill. No single seat saves more hours under the minimum for its cost than the
  training that's chosen.
- Wishes don't change the planner's training, and volunteers leave no week further under its minimum.
- The report is right about the seats that an ordinary week doesn't need, the weeks that fall short,
  and why a group is left fragile. The tests read the printed text back.

The planner takes the most useful training first, and its plan isn't always the cheapest. For an
ordinary week and for the plan's own weeks alike, it can miss training that:
- only helps if two agents both retrain or both move, even if one is listed as the other's teacher;
- only fits if another class is put off, or first frees its teacher or its trainee;
- needs a longer or a quicker course deep in a chain of prerequisites, or at two places in it;
- only fits someone's limits if they first give up a seat in another skill, even one that the
  training would make needless.

It also passes over dates on which a new skill would make its trainee needed in a later short week
when they're in another class, even if moving that class or training someone else would mend that.
And a move isn't undone if later training would have let the cheaper course do.

These are times to plan a year, on four cores. A hub of 25 or 50 agents usually takes under a second,
even if every agent is listed as a teacher of every course. With hardly an hour to spare, and several
courses for a skill that have prerequisites, 25 agents can take 7 s and 50 can take 20 s.

| Hub | `plan --ordinary` | `plan` |
|-|-|-|
| 200 agents and 160 kinds of call, with no week under the minimum | 1 s | 1 s |
| with a few weeks under it for leave | 1.5 s | 2.5 s |
| with peaks that leave it 3,000 h under | 2 s | 5 to 15 s |
| with peaks that leave it 12,000 h under | 4 s | 2 min |
| with dozens of calls that nobody can take, and too few teachers | 70 s | 5 min |
| 500 agents and 300 kinds, with no week under the minimum | 7 s | 8 s |
| with weeks under it for leave, or for peaks too | 14 to 17 s | 22 to 65 s |

The search is slowest when much training would help but can't get dates. For 200 agents, either plan
takes about 50 s if every week's minimum needs all of everyone's hours.

Volunteers add little with classes of four. If everyone wants everything and every class has a seat
for them all, they add about 2 s for 200 agents, and 6 to 10 s for 500.
