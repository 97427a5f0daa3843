import ./model

const sample = """
  \{
    "start": "2027-01-11", "weeks": 8,
    "languages": ["Dutch", "German"], "skills": ["billing"],
    "agents": [
      \{"name": "João", "hours": 40, "languages": ["german"], "skills": ["billing"],
        "leave": [\{"from": "2027-01-08", "to": "2027-01-19"}]}
    ],
    "trainers": [\{"name": "Tutor", "hours": 6, "languages": ["Dutch"]}],
    "demand": [
      \{"language": "Dutch", "skill": "billing", "hours": 20, "minimum": 0,
        "special": [\{"from": "2027-01-25", "weeks": 2, "hours": 30, "minimum": 9}]}
    ],
    "courses": [
      \{"name": "Dutch B2", "teaches": "Dutch", "prerequisites": ["German"],
        "weeks": 4, "hours": 5, "seats": 3, "teachers": ["Tutor", "JOÃO"]}
    ]
  }
  """

test "names and dates become positions and days" {
  parsed = parse(sample)
  expect "{parsed.friday(parsed.week_count - 1)}" == "2027-03-05"
  expect parsed.skills == ["Dutch", "German", "billing"]
  expect parsed.people == [
    Person {
      name: "João",
      hours: 40,
      skills: [1, 2],
      leave: [Leave { first_day: -3, last_day: 8 }],
    },
    Person { name: "Tutor", hours: 6, skills: [0], is_agent: false },
  ]
  expect parsed.calls == [
    Call {
      language: 0,
      product: 2,
      usual: Demand { full: 20, minimum: 0 },
      special_weeks: [SpecialWeeks { first: 2, last: 3, demand: Demand { full: 30, minimum: 9 } }],
    },
  ]
  expect parsed.courses == [
    Course {
      name: "Dutch B2",
      skill: 0,
      prerequisites: [1],
      weeks: 4,
      hours: 5,
      seats: 3,
      teachers: [1, 0],
    },
  ]
}

// Returns the message for the sample with one piece of it replaced.
fn complaint(piece: Str, replacement: Str) -> Text {
  _ = parse(sample.replace(piece, replacement)) catch e { return e.message }
  "accepted"
}

test "a wrong name is refused" {
  expect complaint(`["german"]`, `["Germn"]`) == `João: there's no language called "Germn"`
  expect complaint(`["german"]`, `["billing"]`) == `João: there's no language called "billing"`
  expect complaint(`"JOÃO"`, `"Jo"`) == `the course "Dutch B2": there's no person called "Jo"`
  expect complaint(`"name": "Tutor"`, `"name": "joão"`) == `the person "joão" is listed twice`
  expect complaint(`"Dutch", "German"`, `"Dutch", "Billing"`)
    == `the language or skill "billing" is listed twice`
  expect complaint(`"name": "Tutor"`, `"name": "a\u001b"`)
    == `line 8: "trainers[0].name": can't be blank or hold control characters`
  expect complaint(`"leave"`, `"laeve"`).contains("laeve")
}

test "a language can't stand for a product, or a product for a language" {
  expect complaint(`["german"], "skills": ["billing"]`, `["german"], "skills": ["Dutch"]`)
    == `João: there's no skill called "Dutch"`
  expect complaint(`"skill": "billing"`, `"skill": "German"`)
    == `the demand for Dutch German: there's no skill called "German"`
  expect complaint(`"language": "Dutch"`, `"language": "billing"`)
    == `the demand for billing billing: there's no language called "billing"`
}

test "a wrong number or date is refused" {
  expect complaint("2027-01-11", "2027-01-12") == `line 2: "start": must be a Monday`
  expect complaint("2027-01-25", "2027-01-26").ends_with("must be a Monday")
  expect complaint(each(`"weeks": 2`, `"weeks": 4`), `"weeks": 0`).ends_with("must be at least 1")
  expect complaint(`"seats": 3`, `"seats": 0`).ends_with("must be at least 1")
  expect complaint(`"weeks": 8`, `"weeks": 0`).contains("weeks")
  expect complaint(`"weeks": 8`, `"weeks": 4000000000`).contains("past the last possible date")
  expect complaint(`"hours": 40`, `"hours": 169`).contains("must be 0 to 168")
  expect complaint(`"hours": 5`, `"hours": 0`).contains("at least 1 hour")
  expect complaint(`"minimum": 0`, `"minimum": 21`).contains("has a minimum above its hours")
  expect complaint(`"minimum": 9`, `"minimum": 31`).contains("has a minimum above its hours")
  expect complaint("2027-01-19", "2027-01-07").contains("ends before it starts")
}

test "entries that contradict each other are refused" {
  expect complaint(`["German"],`, `["Dutch"],`) == `the course "Dutch B2" requires what it teaches`
  expect complaint(
    `"demand": [`,
    `"demand": [{"language": "Dutch", "skill": "billing", "hours": 1, "minimum": 1},`,
  ) == "the demand for Dutch billing is listed twice"
  expect complaint(
    `"special": [`,
    `"special": [{"from": "2027-02-01", "weeks": 1, "hours": 1, "minimum": 1},`,
  ) == "the demand for Dutch billing: the special weeks from 2027-01-25 overlap others"
  course =
    `{"name": "dutch b2", "teaches": "Dutch", "weeks": 1, "hours": 1, "seats": 1, "teachers": []}`
  expect complaint(`"courses": [`, `"courses": [` + course + ",")
    == `the course "Dutch B2" is listed twice`
}

// João's limits, when the hub and he have these fields.
fn study_with(of_hub: Str, own: Str) -> Study {
  text = sample
    .replace(`"weeks": 8,`, `"weeks": 8,` + of_hub)
    .replace(`"hours": 40,`, `"hours": 40,` + own)
  people = parse(text).people
  expect people[1].study == Study {}
  people[0].study
}

test "each of an agent's limits on study replaces the hub's, whether it's higher or lower" {
  both = `"study": {"weekly": 12, "total": 130},`
  expect study_with(each("", `"study": {},`), "") == Study {}
  expect study_with(both, each("", `"study": {},`)) == Study { weekly: 12, total: 130 }
  expect study_with(both, `"study": {"weekly": 200},`) == Study { weekly: 200, total: 130 }
  expect study_with(both, `"study": {"total": 0},`) == Study { weekly: 12, total: 0 }
  expect study_with(`"study": {"total": 9},`, `"study": {"weekly": 0},`)
    == Study { weekly: 0, total: 9 }
}

test "a limit on study has to be whole hours from 0" {
  place = each(`"weeks": 8,`, `"hours": 40,`)
  wrong = each("-1", "1.5", `"12"`, "null", "true", "[]")
  study = each(wrong, `{"weekly": ` + wrong + "}", `{"total": ` + wrong + "}", `{"daily": 1}`)
  expect complaint(place, place + `"study": ` + study + ",").contains("study")
}

test "a trainer can't have limits on study" {
  expect complaint(`"hours": 6,`, `"hours": 6, "study": ` + each("\{}", `{"weekly": 8}`) + ",")
    == `Tutor: a trainer takes no courses, so can't have "study"`
  expect complaint(`"hours": 6,`, `"hours": 6, "study": null,`).contains("study")
}

test "wishes keep their order, and a repeated one counts once" {
  wants = `"hours": 40, "wants": ["BILLING", "dutch", "billing", "German"],`
  expect parse(sample.replace(`"hours": 40,`, wants)).people[0].wants == [2, 0, 1]
  expect parse(sample.replace(`"hours": 40,`, `"hours": 40, "wants": [],`)) == parse(sample)
}

test "wishes have to be a list of known names" {
  expect complaint(`"hours": 40,`, `"hours": 40, "wants": ["Dutch", "Danish"],`)
    == `João: there's no language or skill called "Danish"`
  wrong = each("null", `"Dutch"`, "[null]", "[1]", `[""]`)
  expect complaint(`"hours": 40,`, `"hours": 40, "wants": ` + wrong + ",").contains("wants")
}

test "a trainer can't have wishes" {
  expect complaint(`"hours": 6,`, `"hours": 6, "wants": ` + each("[]", `["German"]`) + ",")
    == `Tutor: a trainer takes no courses, so can't have "wants"`
  expect complaint(`"hours": 6,`, `"hours": 6, "wants": null,`).contains("wants")
}

test "a damaged file is read or refused, without a panic" (position: u16, new_byte: u8?) {
  var damaged = copy sample.bytes
  at = Int(position) % damaged.size
  if new_byte is some(byte) { damaged[at] = byte } else { damaged.truncate(at) }
  _ = parse(damaged.utf8_lossy()) catch e {
    expect not e.message.is_empty()
    return
  }
}

// The manager's file for a hub whose agents come first, as do its languages among its skills. Names
// are declared in lower case, and used in capitals.
fn file_for(written: Hub, language_count: Size) -> Text {
  people =
    written.people.map(person => (person.is_agent, person_for(written, person, language_count)))
  object([
    ("start", date_for(written, 0)),
    ("weeks", "{written.week_count}"),
    ("languages", json.encode(copy written.skills[..language_count])),
    ("skills", json.encode(copy written.skills[language_count..])),
    ("agents", array(people.filter(person => person.0).map(person => copy person.1))),
    ("trainers", array(people.filter(person => not person.0).map(person => copy person.1))),
    ("demand", array(written.calls.map(call => call_for(written, call)))),
    ("courses", array(written.courses.map(course => course_for(written, course)))),
  ])
}

fn person_for(written: Hub, person: Person, language_count: Size) -> Text {
  spells = person.leave.map(leave => {
    object([
      ("from", date_for(written, leave.first_day)),
      ("to", date_for(written, leave.last_day)),
    ])
  })

  var limits = List<(Text, Text)>()
  if person.study.weekly is some(hours) { limits.push(("weekly", "{hours}")) }
  if person.study.total is some(hours) { limits.push(("total", "{hours}")) }
  var fields: List<(Text, Text)> = [
    ("name", json.encode(person.name)),
    ("hours", "{person.hours}"),
    ("languages", skills_for(written, person.skills.filter(skill => skill < language_count))),
    ("skills", skills_for(written, person.skills.filter(skill => skill >= language_count))),
    ("leave", array(spells)),
  ]
  if not limits.is_empty() { fields.push(("study", object(limits))) }
  if not person.wants.is_empty() { fields.push(("wants", skills_for(written, person.wants))) }
  object(fields)
}

fn call_for(written: Hub, call: Call) -> Text {
  runs = call.special_weeks.map(special => object([
    ("from", date_for(written, special.first * 7)),
    ("weeks", "{special.last - special.first + 1}"),
    ("hours", "{special.demand.full}"),
    ("minimum", "{special.demand.minimum}"),
  ]))

  object([
    ("language", in_capitals(written.skills[call.language])),
    ("skill", in_capitals(written.skills[call.product])),
    ("hours", "{call.usual.full}"),
    ("minimum", "{call.usual.minimum}"),
    ("special", array(runs)),
  ])
}

fn course_for(written: Hub, course: Course) -> Text {
  object([
    ("name", json.encode(course.name)),
    ("teaches", in_capitals(written.skills[course.skill])),
    ("prerequisites", skills_for(written, course.prerequisites)),
    ("weeks", "{course.weeks}"),
    ("hours", "{course.hours}"),
    ("seats", "{course.seats}"),
    ("teachers", array(course.teachers.map(teacher => in_capitals(written.people[teacher].name)))),
  ])
}

fn skills_for(written: Hub, skills: [Size]) -> Text {
  array(skills.map(skill => in_capitals(written.skills[skill])))
}

fn date_for(written: Hub, day: Int) -> Text {
  date = written.start.plus_days(day) else panic("generated dates are near the start")
  "\"{date}\""
}

fn in_capitals(name: Str) -> Text { "\"{name.upper_ascii()}\"" }

fn array(items: [Text]) -> Text { "[{items.join(", ")}]" }

fn object(fields: [(Text, Text)]) -> Text {
  "\{{fields.map(((name, value)) => "\"{name}\": {value}").join(", ")}}"
}

test "a hub that's written out is read back whole" (seed: u64) {
  var written = model.random_hub(seed)
  agent_count = written.people.count(person => person.is_agent)
  for at in 0..written.people.size { written.people[at].is_agent = at < agent_count }
  written = model.with_wishes(model.with_limits(written, seed), seed)
  language_count = written.calls.map(call => call.product).min() else 2
  expect parse(file_for(written, language_count)) == written
}

test "every prerequisite, spell of leave and run of special weeks is read" {
  parsed = parse(
    sample
      .replace(`["German"],`, `["German", "billing", "german"],`)
      .replace(`"leave": [`, `"leave": [{"from": "2027-02-01", "to": "2027-02-01"},`)
      .replace(
        `"special": [`,
        `"special": [{"from": "2027-02-08", "weeks": 1, "hours": 1, "minimum": 1},`,
      )
  )
  expect parsed.courses[0].prerequisites == [1, 2]
  expect parsed.people[0].leave.map(leave => (leave.first_day, leave.last_day))
    == [(21, 21), (-3, 8)]
  expect parsed.calls[0].special_weeks.map(run => (run.first, run.last)) == [(4, 4), (2, 3)]
}
