# cover

`cover` is a command for the manager of a support hub. It plans months of language and product
training, so that every kind of call has cover when someone is away.

You give it a file that lists your agents, their skills, the weekly demand and the courses on offer.
It finds the demand that depends on too few people, and picks trainees, teachers and dates to relieve
it. Then it prints a training calendar, and says who could be away after each course.

## The words that it uses
- A **kind of call** is a language together with a product skill, such as Dutch billing. Each has its
  full demand, in hours a week, and a **minimum** that classes must leave covered.
- An **ordinary week** has the usual demand, and nobody in class or on leave. The plan's own weeks
  may differ, since they have classes, booked leave and peaks.
- A week is **short** by the hours of its full demand that nobody can answer.
- A week is **under** by the hours of its minimum that nobody can answer.
- An agent's absence is **absorbed** if a week without them is no more short, and no more under, than
  it is with everyone in.

## A first plan
Save this as `hub.json`.

```json
{
  "start": "2027-01-11",
  "weeks": 6,
  "languages": ["Dutch"],
  "skills": ["billing", "technical"],
  "agents": [
    {"name": "Anouk", "hours": 40, "languages": ["Dutch"], "skills": ["billing"]},
    {"name": "Bram", "hours": 40, "languages": ["Dutch"], "skills": ["technical"]},
    {"name": "Carla", "hours": 24, "languages": ["Dutch"], "skills": ["technical"]}
  ],
  "demand": [
    {"language": "Dutch", "skill": "billing", "hours": 24, "minimum": 16},
    {"language": "Dutch", "skill": "technical", "hours": 30, "minimum": 20}
  ],
  "courses": [
    {"name": "Billing", "teaches": "billing", "weeks": 2, "hours": 8, "seats": 2, "teachers": ["Anouk"]}
  ]
}
```

Build the program with Stet, and ask it for a plan.

    stet build -o cover
    ./cover plan hub.json

It prints this report.

```text
DEMAND THAT DEPENDS ON TOO FEW PEOPLE
  Dutch billing: 24 h a week, and only Anouk can take it (40 h)
    24 h short without Anouk
  Dutch technical: 30 h a week, and 2 agents can take it (64 h)
    6 h short without Bram

ABSENCES TODAY (one agent away for an ordinary week)
  Absorbed: Carla
  Minimum cover only: Bram (6 h short)
  Below the minimum: Anouk (16 h under)

TRAINING CALENDAR (2027-01-11 to 2027-02-19)
  #  From        To          Course   h/week  Teacher  Trainees
  1  2027-01-11  2027-01-22  Billing       8  Anouk    Bram
  Trainees spend 16 h in class in all.

ABSENCES AFTER EACH COURSE (in an ordinary week, with nobody in class or on leave)
  From 2027-01-25, after #1 Billing
    Newly absorbed: Anouk
    Absorbed: Anouk, Carla
    Minimum cover only: Bram (6 h short)

AT THE END OF THE PLAN
  Dutch technical: 30 h a week, and 2 agents can take it (64 h)
    6 h short without Bram
    No course on offer would bring in an agent who has hours to spare.
```

Only Anouk can take Dutch billing today, so she teaches it to Bram. From 25 January, the hub can absorb
her absence. It still can't absorb Bram's, since Carla alone can cover the minimum of technical calls
but not all of them, and no course teaches that skill.

[examples/lisbon.json](examples/lisbon.json) is a larger hub, with leave, a peak and prerequisites.
[examples/lisbon.txt](examples/lisbon.txt) is its plan.

## Commands
| Command | What it does |
|-|-|
| `cover risks FILE` | It lists what depends on too few people today, and plans nothing. |
| `cover plan FILE` | It also plans training, first for an ordinary week, and then for any of the plan's own weeks that booked leave or a peak leaves under the minimum. |
| `cover plan --ordinary FILE` | It does the same, but trains only for an ordinary week. |

The program exits with 0 once it has printed a report, even one with gaps left. It exits with 1 for a
mistake in the hub's file, with 2 for a wrong command or a file that it can't read, and with 3 if
output was lost. A closed pipe, as with `| head`, ends it with 141.

## The hub's file
The file is JSON, like the one above. Hours are whole hours a week, and dates
look like `2027-01-11`. A field with a `?` can be left out.

| Field | What it holds |
|-|-|
| `start`, `weeks` | The plan's first Monday, and its length. |
| `languages`, `skills` | The name of every language and product skill. |
| `agents` | Each one's `name`, `hours`, `languages?`, `skills?` and `leave?`, a list of `from` and `to` dates, `study?`, and `wants?`, the languages and skills that they'd like to learn. |
| `trainers?` | The same, for those who teach but take no calls, such as a language school. They can't have `study` or `wants`. |
| `demand` | Each kind of call's `language` and `skill` (an agent needs both), its usual `hours`, and the `minimum` that classes must leave. `special?` lists peaks and lulls, each with `from` (a Monday), `weeks`, `hours` and `minimum`. |
| `courses?` | Each one's `name`, the language or skill that it `teaches`, its `prerequisites?`, `weeks`, `hours`, `seats` and `teachers`. An agent who's listed but lacks the skill can teach once they've learned it. Trainers take no courses. |
| `study?` | The most hours that one agent may spend as a trainee in any week (`weekly?`) and in the whole plan (`total?`). Teaching doesn't count, and 0 means no training. An agent's own field replaces the hub's, and with neither there's no limit. |

## Fine points

### Before you grant leave
The absences today and after each course are for an ordinary week. If one of the plan's own weeks has
less cover than they promise, a further section says so. Look at it before you grant leave.

    ABSENCES THAT SOME WEEKS CAN'T ABSORB (with their leave, peaks and classes)
      2027-01-18 to 2027-01-22: Chloé (4 h under), João (12 h short), Marta (8 h short),
          Rui (8 h short), Sofia (2 h short)

It gives the hours under that a week's absence would add, or if there are none, the hours short. An
agent with "Minimum cover only" is listed just for hours under, and one who's "Below the minimum" never
is. Look at the calendar too: "absorbed" is about calls, and doesn't mean that the classes an agent
teaches or takes can go on without them.

### Weeks that fall short
The report lists each of the plan's weeks that is short, and says how much of that is for classes. If
any week is still under its minimum, the last line says how many are, and by how many hours in all.

Classes may run in a week that misses its minimum, so long as they leave it no more hours under than
it would be with none of them running. So a kind of call that nobody can take yet can have its real
minimum.

A seat that only the plan's own weeks need is listed with the hours that it saves. Those include the
hours of any seats that build on it, so don't add them up.

    SEATS THAT AN ORDINARY WEEK DOESN'T NEED
      Without Bram in #3 Billing: 32 h more under the minimum

### Long leave
An agent is on long leave if leave takes more than half of the plan's weekdays. Of training for an
ordinary week that has dates and is worth the same, any that seats such an agent comes last. But they
still count as present in an ordinary week, and are trained if that gives more cover for each hour.

### Volunteers
Once the training is chosen, each class's empty seats go to agents whose `wants` has its skill, in the
calendar's order and then the file's. A volunteer keeps the same rules as any trainee, so one who
can't be spared from the minimum waits, even if there's a seat.

    1  2027-01-11  2027-01-22  Billing      18  School   Bram, Marta (volunteer), Rui (volunteer)
    Trainees spend 108 h in class in all.
    Still waiting for a seat: Rui (Dutch), Bram (technical), Sofia (billing), Sofia (Dutch)

Volunteers may drop out, so no other seat is given up for their sake, and the section on seats ignores
them. The rest of the report counts on them, and one volunteer may count on another's new skill. If
one does drop out, a later volunteer's class may take a week under its minimum, so take out the wish
and plan again.

## What you can rely on
Cover is counted by the week. Nothing here promises that calls are answered on a given day, even if
leave forces a class onto that day.

### What is proved
These hold for every run that prints a report. Nothing proves that a run ends, or never panics.
- Reading the file loses and adds nothing: every person's hours, skills, leave, limits on study and
  wishes, every call's demand and special weeks, and every course with all of its prerequisites and
  teachers. The proof starts from the decoded JSON.
- A week's hours are what all of a person's leave leaves them, and its demand is that of the special
  weeks that it's in, or else the usual one.
- Wherever the program shares out a week's hours, each of an agent's hours goes to at most one kind of
  call, and a call's cover is just the hours that it was given. In each week that a report
  describes, agents offer just the hours that leave and classes leave them, and no other way to
  share those out would leave fewer calls unanswered.
- An absence is judged absorbed exactly when the others could leave no more hours unanswered than
  with everyone in, both of the minimum and of the full demand. The hours that it costs are exact.
  That's for an ordinary week. Any other agent is judged to leave minimum cover only exactly when the
  others could do as well for the minimum, and otherwise to leave the hub below it.
- The absences from a given Monday count just the skills that people have by then.
- An agent whom an ordinary week could absorb, with the skills that people have by then, is listed for
  one of the plan's weeks exactly when that week as planned can't absorb them. One with minimum cover
  only is listed exactly when their absence adds to its hours under the minimum. Nobody else is listed,
  and the hours that each absence costs are exact.
- Every call that an ordinary week leaves short is put in a group. A group is listed if it's short
  with everyone in, or if an agent who could take one of its calls adds to the gap by being away.
  Which other calls belong in a group is only tested, and so is the verdict that rests on it, "Every
  kind of call has cover". So are a group's hours, and that no other group is listed.
- The hours that each week is under its minimum are exact. Counting and adding them for the last line
  is only tested.
- Volunteers add or move no class, change no teacher and take nobody's seat. Each wants what their
  class teaches, lacks it, and has no other seat for it. If nobody has a wish, the calendar is just
  the planner's. Who gets a seat, and that nobody who fits is passed over, are only tested.
- A wish is still waiting exactly when the agent neither has the skill nor learns it in the plan.
  The list's order is only tested.

These proofs stop at the values that a report is made from. Handing the hub on from the file, and
each value to the right section, is only tested, and so is the wording.

### What is checked on every run
The check is proved to accept only calendars that keep these rules. If it failed, the program would
stop and print no plan. The calendar is checked without and with its volunteers.
- Every teacher has the skill, and every trainee the prerequisites, before their class starts.
- Classes never leave a week further under its minimum than it would be with none running, so a week
  that would meet its minimum still does. Any call that an agent in class could take can still get
  its minimum. This counts the skills from classes that have ended, volunteers' too, so it may not
  hold if a volunteer drops out.
- Every class is of one of the hub's courses, has one of its teachers, and ends within the plan. Its
  trainees are agents other than the teacher, with a seat each.
- Nobody's classes need more hours than they work on the days when those classes can be held. A class
  can be held on the weekdays when none of its people is on leave, and a day has a fifth of someone's
  weekly hours. This is checked person by person, and the timetable is left to the manager. So nothing
  promises that one timetable suits everyone at once.
- Nobody studies beyond their weekly or total limit.
- `plan` leaves no more hours under the minimum in all than `plan --ordinary` does. At its end, an
  ordinary week is covered at least as well, with everyone in and with any one agent away. This
  one leaves volunteers out, on both sides.

### What is only tested
Most of these are tested against a slow model, on generated hubs of up to nine people and five kinds
of call.
- A good file is accepted and a bad one refused.
- The check accepts every calendar that keeps the rules.
- At every choice for an ordinary week, no seat that has dates gives more cover for each hour in class
  than the training that's chosen, and nor do two in a row. An agent on long leave is only seated if
  no other is worth as much. An agent is trained to teach a class that would help and has no other
  teacher.
- Before volunteers join, no seat is needless, and no class could start sooner or join another. No
  further class or move would help, alone or after one that supplies its prerequisite, its teacher or
  the call's other skill. No single seat saves more hours under the minimum for its cost than the
  training that's chosen.
- Wishes don't change the planner's training, and volunteers leave no week further under its minimum.
- The report is right about the seats that an ordinary week doesn't need, the weeks that fall short,
  and why a group is left fragile. The tests read the printed text back.

## Limits
The planner takes the most useful training first, and its plan isn't always the cheapest. For an
ordinary week and for the plan's own weeks alike, it can miss training that:
- only helps if two agents both retrain or both move, even if one is listed as the other's teacher;
- only fits if another class is put off, or first frees its teacher or its trainee;
- needs a longer or a quicker course deep in a chain of prerequisites, or at two places in it;
- only fits someone's limits if they first give up a seat in another skill, even one that the
  training would make needless.

It also passes over dates on which a new skill would make its trainee needed in a later short week
when they're in another class, even if moving that class or training someone else would mend that.
And a move isn't undone if later training would have let the cheaper course do.

When the report says "No course on offer" or "found no dates", it means that the planner found nothing,
and not that nothing exists.

A class runs in consecutive weeks and can't pause, so a few single days off can rule out a long course.
If a school has just the 8 h a week that its class needs, one trainee's day off rules out that week.

A teacher is chosen by the class's first week alone. Of those who could teach it within the rules, it
goes to the one whose time costs the fewest calls in that week. So a later week can be short while
another teacher is free.

### Running times
These are times to plan a year, on four cores. A hub of 25 or 50 agents usually takes under a second,
even if every agent is listed as a teacher of every course. With hardly an hour to spare, and several
courses for a skill that have prerequisites, 25 agents can take 7 s and 50 can take 20 s.

The larger hubs below are generated like the one in test/large.py. A peak's hours under are those that
`plan --ordinary` leaves.

| Hub | `plan --ordinary` | `plan` |
|-|-|-|
| 200 agents and 160 kinds of call, with no week under the minimum | 1 s | 1 s |
| with peaks that leave it 1,650 h under | 1 s | 3 s |
| with peaks that leave it 17,500 h under | 1.5 s | 70 s |
| 500 agents and 300 kinds of call, with no week under the minimum | 10 s | 10 s |
| with peaks that leave it 5,000 h under | 11 s | 31 s |

The search is slowest when much training would help but can't get dates. A hub of 200 agents, with 36
kinds of call that nobody can take and one teacher for each course, hadn't finished after ten minutes.

Volunteers add little with classes of four. If everyone wants everything and every class has a seat
for them all, the hub of 200 agents takes 2.5 s, and the hub of 500 takes 31 s.
