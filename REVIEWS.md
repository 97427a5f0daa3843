# Reviews

## 2027-01-09, at d9e025f
One bug was found.

### What was tried
- About 25,000 generated hubs of up to 15 agents, through `plan` and `plan --ordinary`, against a
  model written for this review. It checked the calendar's rules, who volunteers and who waits,
  needless seats, whether one more seat would help, the section on seats, the absences after each
  course and in each week, and the hours short. There was no difference and no panic.
- About 45 odd files: cut short, doubled, nested, in other encodings, with repeated fields, nulls,
  look-alike names, and the largest numbers and dates. Each was read or refused as it should be. The
  message for an unknown field gives its line number twice, which is harmless.
- Nine hubs of 25 to 100 agents for a year, with several courses for each skill. Each took under 2 s.
- Hubs made by hand for the gaps that README.md and NOTES.md name. They're listed below.

### Bug: someone is booked for more hours of class than they work on the only days it can be held
Run `plan` or `plan --ordinary` on this hub. Bram and Lena are on leave from Monday to Thursday of the
first week.

    {"start": "2027-01-11", "weeks": 4, "languages": ["Dutch", "German"], "skills": ["billing", "technical"],
     "agents": [
      {"name": "Anouk", "hours": 40, "languages": ["Dutch"], "skills": ["billing"]},
      {"name": "Jonas", "hours": 40, "languages": ["German"], "skills": ["technical"]},
      {"name": "Bram", "hours": 40, "languages": ["Dutch"], "leave": [{"from": "2027-01-11", "to": "2027-01-14"}]},
      {"name": "Lena", "hours": 40, "languages": ["German"], "leave": [{"from": "2027-01-11", "to": "2027-01-14"}]}],
     "trainers": [{"name": "Sofia", "hours": 40, "skills": ["billing", "technical"]}],
     "demand": [{"language": "Dutch", "skill": "billing", "hours": 20, "minimum": 10},
                {"language": "German", "skill": "technical", "hours": 20, "minimum": 10}],
     "courses": [
      {"name": "Billing", "teaches": "billing", "weeks": 1, "hours": 8, "seats": 2, "teachers": ["Sofia"]},
      {"name": "Technical", "teaches": "technical", "weeks": 1, "hours": 8, "seats": 2, "teachers": ["Sofia"]}]}

**What it did.** It exits with 0 and no warning, and calls Anouk and Jonas absorbed from 2027-01-18.

    1  2027-01-11  2027-01-15  Billing         8  Sofia    Bram
    2  2027-01-11  2027-01-15  Technical       8  Sofia    Lena

**The right answer.** One of the classes runs from 2027-01-18, and its skill counts from 2027-01-25.
Both trainees are in only on Friday, so as printed Sofia has to teach 16 h in a working day of 8 h.
NOTES.md says that everyone's hours are spread evenly over the week, that someone may be in several
classes only if their hours allow, and (rule 4) that a class fits in everyone's working hours and the
days that they're all at work. A manager who trusts this plan lets Anouk or Jonas go in a week when
their stand-in hasn't been trained.

**A volunteer can cause it too.** Take out Lena's leave, and the same calendar can be taught. Then add
this agent. She's seated in #2, which again leaves both classes only Friday. She should be waiting.

    {"name": "Marta", "hours": 40, "wants": ["technical"], "leave": [{"from": "2027-01-11", "to": "2027-01-14"}]}

It happens to trainees as well as teachers. Of 300 generated hubs of 25 agents, with ordinary leave and
two wishes each, 6 had such a week, and 2 had one before volunteers joined.

### Known gaps that could hurt a user, for the owner to decide
Each was seen. Agents work 40 h and classes take 8 h a week, unless it says otherwise.

1. **Two agents who must both retrain aren't found, and the report suggests that no course helps.**
   Anouk takes Dutch billing and English technical, each with a minimum of 20 h. Bram (20 h) has Dutch,
   English and technical, and Cas has only English. One week of Billing for Bram and of Technical for
   Cas would cover every absence. The plan is "No classes", with "No course on offer would bring in an
   agent who has hours to spare."
2. **A seat that someone else could take uses up the only stand-in's limit.** With a total of 20 h,
   Bram (Dutch, English) gets Technical (8 h), which Finn (English) could have had. Billing (20 h) then
   doesn't fit, so Dutch billing still depends on Anouk alone. Finn in Technical and Bram in Billing
   would cover everything.
3. **"The planner found no dates" is printed when there are dates.** Full cover was possible in each:
   - A school with 8 h a week has two classes of two weeks to give in four. The first weeks go to
     Bram, though Finn is away for the last two and Bram isn't.
   - Billing needs technical, which needs accounts. In four weeks the chain fits with a one-week
     course in accounts, but not with a cheaper one of three weeks. The plan is "No classes".
   - In the hub of gap 1, Cas volunteers for a Technical class that's held for someone else. Billing
     for Bram would now help, and fits the next week, but the planner doesn't run again.
4. **A seat is refused though it would save hours under the minimum.** Finn is in Technical during a
   peak that leaves Dutch billing 40 h under. A free seat in Billing the week before would cut that to
   8 h. The planner doesn't give it to him, and if he wants it he's "Still waiting".
5. **One volunteer's seat can rest on another's, and the report doesn't say so.** Rui can be spared for
   Technical only because Marta volunteered for Billing the week before. If she drops out and he
   doesn't, English billing is 8 h under its minimum.
6. **The minimum is kept by the week, though leave is by the day.** Anouk alone takes Dutch billing,
   with a minimum of 30 h. She's booked to teach Bram in a week when he's in only on Friday. Nobody
   takes those calls all that day, and the report shows no gap.

## 2027-01-09, at 56a843f
This one looked where the review above didn't, and found two more bugs. The code hasn't changed since
that review, so its bug is still open.

### What was tried
- 200,000 generated hubs of up to nine agents, with up to four courses for a skill, cycles of
  prerequisites, many teachers and many peaks, through `risks` and `plan`. A model written for this
  review checked each group's calls, hours, agents and shortfalls, the reason that it's left, the
  closing verdict, the calls named for a short week, and the last line. There was no difference and
  no panic.
- 40,000 of them for a class that could start sooner, and for the order in which training is chosen.
- Timings for 25 to 100 agents with little time to spare, and with long lists of teachers.
- The command line: links, a folder, pipes, odd file names, misplaced options, a full or closed output,
  one core, and another locale and time zone. Names in Chinese and Persian, and with commas. All were
  handled as they should be.

### Bug 1: 104 h of training is chosen when 8 h would give the same cover
Run `plan` or `plan --ordinary` on this hub.

    {"start": "2027-01-11", "weeks": 16, "languages": ["Dutch", "English"], "skills": ["billing", "technical"],
     "agents": [
      {"name": "Anouk", "hours": 40, "languages": ["Dutch"], "skills": ["billing"]},
      {"name": "Bram", "hours": 20, "languages": ["Dutch", "English"], "skills": ["technical"]},
      {"name": "Cas", "hours": 40, "languages": ["English"]}],
     "trainers": [{"name": "School", "hours": 40, "languages": ["Dutch"], "skills": ["billing", "technical"]}],
     "demand": [{"language": "Dutch", "skill": "billing", "hours": 20, "minimum": 20},
                {"language": "English", "skill": "technical", "hours": 20, "minimum": 20}],
     "courses": [
      {"name": "Billing", "teaches": "billing", "weeks": 1, "hours": 8, "seats": 2, "teachers": ["School"]},
      {"name": "Technical", "teaches": "technical", "weeks": 1, "hours": 10, "seats": 2, "teachers": ["School"]},
      {"name": "Dutch", "teaches": "Dutch", "weeks": 12, "hours": 8, "seats": 2, "teachers": ["School"]}]}

**What it did.** It books 114 h, and Dutch billing depends on Anouk alone until 2027-04-05.

    1  2027-01-11  2027-01-15  Technical      10  School   Cas
    2  2027-01-11  2027-01-15  Billing         8  School   Cas
    3  2027-01-11  2027-04-02  Dutch           8  School   Cas

**The right answer.** Technical for Cas, and then Billing for Bram from 2027-01-18. That's 18 h, and
Anouk is absorbed from 2027-01-25, ten weeks sooner. NOTES.md says that "the most hours of cover for
each trainee's hour in class comes first". Technical for Cas comes first, since nothing else gives as
much. After it, Billing for Bram gives 20 h of cover for 8 h in class, and Billing and Dutch for Cas
give the same 20 h for 104 h. This isn't README.md's gap about two agents who must both retrain, as
each step helps when it's taken. The program finds the right classes if the Dutch course is taken out
of the file, or if Technical takes 7 h.

It's uncommon. Against a scratch build that keeps to that rule, 136 of the 40,000 small hubs got more
hours of class for the same cover, 5 got less cover, and 18 did better. It didn't show in 600 hubs of
12 and 25 agents with one course for a skill.

### Bug 2: listing every agent as a teacher makes a hub of 25 to 50 agents take minutes
README.md lets a course list agents who can teach it "once they've learned it", so a hub where anyone may
pass on a skill lists them all. Run `plan` on what this prints. It has a busy half year, and each skill
is taught at three speeds.

    import json
    n = 25
    L = ["Portuguese", "English", "Dutch", "German", "French"]
    P = ["accounts", "billing", "technical", "sales"]
    agents = [{"name": f"a{i}", "hours": 40, "languages": [L[i % 5]], "skills": [P[i % 4]]} for i in range(n)]
    peak = [{"from": "2027-01-11", "weeks": 26, "hours": 2 * n, "minimum": 2 * n}]
    demand = [{"language": l, "skill": p, "hours": n * 6 // 5, "minimum": n * 4 // 5, "special": peak}
              for l in L for p in P]
    courses = [{"name": f"{s} {w}", "teaches": s, "weeks": w, "hours": 48 // w, "seats": 4,
                "teachers": [a["name"] for a in agents]} for s in L + P for w in (4, 6, 12)]
    print(json.dumps({"start": "2027-01-11", "weeks": 52, "languages": L, "skills": P,
                      "agents": agents, "demand": demand, "courses": courses}))

**What it did.** It took 86 s on four cores, and 3 min 15 s with `n = 50`. A peak of 16 weeks took 51 s.

**The right answer.** The same report in a few seconds at most. README.md says that "a hub of 25 agents
takes a fraction of a second", and gives minutes only for 200. If each course lists just those who have
its skill today, the 25 agents get the same report, byte for byte, in 0.5 s, and the 50 take 0.8 s.

It isn't only this hub, or only `plan`. Of four random hubs of 25 agents with little time to spare,
everyone as a teacher and two to four courses for a skill, three took 27 s or more, and one of those
did with `--ordinary` too.

### More gaps that could hurt a user, for the owner to decide
Each was seen, and follows from a rule in NOTES.md. The numbers go on from the list above.

7. **"Minimum cover only" can be false for a week, with no warning.** Anouk (40 h) and Bram (20 h) take
   Dutch billing, 30 h with a minimum of 20 h, and Bram has a week's leave. The report says "Minimum
   cover only: Anouk (10 h short)" and lists no week, though nobody would answer if she were off with
   him. README.md sends the manager to the section on weeks before granting leave, but that lists only
   agents who are called absorbed.
8. **A teacher or trainee is called absorbed during their own class.** Sofia is the only teacher of
   Bram's two weeks of Billing. Both are absorbed, and neither is listed for those weeks. Leave for
   either would stop the class that Anouk's cover rests on.
9. **Someone on long leave counts as a stand-in, and is even trained as one.** Bram and Cas could each
   learn Billing, and Bram is on leave from the second week until after the plan. He gets the seat, as
   he's first in the file. The report ends "Every kind of call has cover", though it lists Anouk for
   all 25 later weeks. If Bram has the skill already and is away throughout, nobody is trained, and
   `risks` says "None." with no hint of his leave.
10. **Two single days off can rule out a long course.** A school with 8 h a week teaches Dutch for 12
    weeks at 8 h, as in examples/lisbon.json. Jonas is off on 2027-03-12 and 2027-05-11, so a plan of 26
    weeks is "No classes". With 10 h for the school he's booked. The report doesn't point to the cause.
11. **Calls go unanswered while a trainer is free.** Anouk, listed before the school, teaches four weeks
    of Billing, since neither costs a call in the first week. A peak in the other three is then 8 h short
    each week. With the school listed first, nothing is short.

Two others were rare, and cost only hours in class. Of the 40,000 hubs, 16 kept a seat just so that its
trainee could teach a class for which another teacher was free, and one kept a move to a dearer course
that it no longer needed.
