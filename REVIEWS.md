# Reviews

## 2027-01-09, at d9e025f
One bug was found.

### What was tried
- About 25,000 generated hubs of up to 15 agents, through `plan` and `plan --ordinary`, against a
  model written for this review. It checked the calendar's rules, who volunteers and who waits,
  needless seats, whether one more seat would help, the section on seats, the absences after each
  course and in each week, and the hours short. There was no difference and no panic.
- About 45 odd files: cut short, doubled, nested, in other encodings, with repeated fields, nulls,
  look-alike names, and the largest numbers and dates. Each was read or refused as it should be. The
  message for an unknown field gives its line number twice, which is harmless.
- Nine hubs of 25 to 100 agents for a year, with several courses for each skill. Each took under 2 s.
- Hubs made by hand for the gaps that README.md and NOTES.md name. They're listed below.

### Bug: someone is booked for more hours of class than they work on the only days it can be held
Run `plan` or `plan --ordinary` on this hub. Bram and Lena are on leave from Monday to Thursday of the
first week.

    {"start": "2027-01-11", "weeks": 4, "languages": ["Dutch", "German"], "skills": ["billing", "technical"],
     "agents": [
      {"name": "Anouk", "hours": 40, "languages": ["Dutch"], "skills": ["billing"]},
      {"name": "Jonas", "hours": 40, "languages": ["German"], "skills": ["technical"]},
      {"name": "Bram", "hours": 40, "languages": ["Dutch"], "leave": [{"from": "2027-01-11", "to": "2027-01-14"}]},
      {"name": "Lena", "hours": 40, "languages": ["German"], "leave": [{"from": "2027-01-11", "to": "2027-01-14"}]}],
     "trainers": [{"name": "Sofia", "hours": 40, "skills": ["billing", "technical"]}],
     "demand": [{"language": "Dutch", "skill": "billing", "hours": 20, "minimum": 10},
                {"language": "German", "skill": "technical", "hours": 20, "minimum": 10}],
     "courses": [
      {"name": "Billing", "teaches": "billing", "weeks": 1, "hours": 8, "seats": 2, "teachers": ["Sofia"]},
      {"name": "Technical", "teaches": "technical", "weeks": 1, "hours": 8, "seats": 2, "teachers": ["Sofia"]}]}

**What it did.** It exits with 0 and no warning, and calls Anouk and Jonas absorbed from 2027-01-18.

    1  2027-01-11  2027-01-15  Billing         8  Sofia    Bram
    2  2027-01-11  2027-01-15  Technical       8  Sofia    Lena

**The right answer.** One of the classes runs from 2027-01-18, and its skill counts from 2027-01-25.
Both trainees are in only on Friday, so as printed Sofia has to teach 16 h in a working day of 8 h.
NOTES.md says that everyone's hours are spread evenly over the week, that someone may be in several
classes only if their hours allow, and (rule 4) that a class fits in everyone's working hours and the
days that they're all at work. A manager who trusts this plan lets Anouk or Jonas go in a week when
their stand-in hasn't been trained.

**A volunteer can cause it too.** Take out Lena's leave, and the same calendar can be taught. Then add
this agent. She's seated in #2, which again leaves both classes only Friday. She should be waiting.

    {"name": "Marta", "hours": 40, "wants": ["technical"], "leave": [{"from": "2027-01-11", "to": "2027-01-14"}]}

It happens to trainees as well as teachers. Of 300 generated hubs of 25 agents, with ordinary leave and
two wishes each, 6 had such a week, and 2 had one before volunteers joined.

### Known gaps that could hurt a user, for the owner to decide
Each was seen. Agents work 40 h and classes take 8 h a week, unless it says otherwise.

1. **Two agents who must both retrain aren't found, and the report suggests that no course helps.**
   Anouk takes Dutch billing and English technical, each with a minimum of 20 h. Bram (20 h) has Dutch,
   English and technical, and Cas has only English. One week of Billing for Bram and of Technical for
   Cas would cover every absence. The plan is "No classes", with "No course on offer would bring in an
   agent who has hours to spare."
2. **A seat that someone else could take uses up the only stand-in's limit.** With a total of 20 h,
   Bram (Dutch, English) gets Technical (8 h), which Finn (English) could have had. Billing (20 h) then
   doesn't fit, so Dutch billing still depends on Anouk alone. Finn in Technical and Bram in Billing
   would cover everything.
3. **"The planner found no dates" is printed when there are dates.** Full cover was possible in each:
   - A school with 8 h a week has two classes of two weeks to give in four. The first weeks go to
     Bram, though Finn is away for the last two and Bram isn't.
   - Billing needs technical, which needs accounts. In four weeks the chain fits with a one-week
     course in accounts, but not with a cheaper one of three weeks. The plan is "No classes".
   - In the hub of gap 1, Cas volunteers for a Technical class that's held for someone else. Billing
     for Bram would now help, and fits the next week, but the planner doesn't run again.
4. **A seat is refused though it would save hours under the minimum.** Finn is in Technical during a
   peak that leaves Dutch billing 40 h under. A free seat in Billing the week before would cut that to
   8 h. The planner doesn't give it to him, and if he wants it he's "Still waiting".
5. **One volunteer's seat can rest on another's, and the report doesn't say so.** Rui can be spared for
   Technical only because Marta volunteered for Billing the week before. If she drops out and he
   doesn't, English billing is 8 h under its minimum.
6. **The minimum is kept by the week, though leave is by the day.** Anouk alone takes Dutch billing,
   with a minimum of 30 h. She's booked to teach Bram in a week when he's in only on Friday. Nobody
   takes those calls all that day, and the report shows no gap.
