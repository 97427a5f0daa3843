// Reads the manager's JSON file, and turns its names and dates into a Hub's numbers.
import json { Json }
import scan
import time
import unicode
import ./hub { Call, Course, Demand, Hours, Hub, Leave, Person, SpecialWeeks }

pub data Invalid { message: Text }

type Name = Text where is_printable(it), "can't be blank or hold control characters"
type Positive = u32 where it >= 1, "must be at least 1"
type Monday = time.Date where it.weekday() == 1, "must be a Monday"

data HubEntry is Json {
  start: Monday,
  weeks: Positive,
  languages: List<Name>,
  skills: List<Name>,
  agents: List<PersonEntry>,
  trainers: List<PersonEntry> = [],
  demand: List<CallEntry>,
  courses: List<CourseEntry> = [],
}

data PersonEntry {
  name: Name,
  hours: Hours,
  languages: List<Name> = [],
  skills: List<Name> = [],
  leave: List<LeaveEntry> = [],
}

data LeaveEntry { from: time.Date, to: time.Date } where from <= to, "ends before it starts"

data CallEntry {
  language: Name,
  skill: Name,
  hours: u32,
  minimum: u32,
  special: List<SpecialEntry> = [],
} where minimum <= hours, "has a minimum above its hours"

data SpecialEntry { from: Monday, weeks: Positive, hours: u32, minimum: u32 }
  where minimum <= hours, "has a minimum above its hours"

data CourseEntry {
  name: Name,
  teaches: Name,
  prerequisites: List<Name> = [],
  weeks: Positive,
  hours: Hours,
  seats: Positive,
  teachers: List<Name>,
} where hours >= 1, "must take at least 1 hour a week"

fn is_printable(name: Str) -> Bool {
  not unicode.trim(name).is_empty() and not name.char_list().any(c => c.is_unsafe_to_print())
}

// The names of one sort of thing, numbered in the order that they're listed from `first` on.
type Names { noun: Text, numbers: Map<Text, Size> }

fn Names.new(noun: Str, names: [Text], first: Size = 0) -> Names {
  var numbers = Map<Text, Size>()
  for at, name in names {
    key = unicode.name_key(name)
    if numbers.has(key) {
      fail Invalid { message: "the {noun} \"{name}\" is listed twice" }
    }

    numbers[key] = first + at
  }

  Names { noun, numbers }
}

// `owner` is the entry that uses the name, for the message.
fn Names.number(self, name: Str, owner: Str) -> Size {
  @numbers.get(unicode.name_key(name))
    else fail Invalid { message: "{owner}: there's no {@noun} called \"{name}\"" }
}

fn Names.distinct_numbers(self, names: [Name], owner: Str) -> List<Size> {
  var numbers = List<Size>()
  for name in names { numbers.push_unique(@number(name, owner)) }
  numbers
}

// What an entry can refer to.
type Scope { start: time.Date, languages: Names, products: Names, skills: Names, people: Names }

pub fn parse(text: Str) -> Hub {
  file = json.decode_strict<HubEntry>(text) catch e {
    place = if e.offset is some(at) { "line {scan.position(text, at).line}: " } else { "" }
    fail Invalid { message: "{place}{e}" }
  }

  if file.start.plus_days(Int(file.weeks) * 7) is none {
    fail Invalid { message: "{file.weeks} weeks from {file.start} is past the last possible date" }
  }

  skills: List<Text> = (file.languages + file.skills).map(name => "{name}")
  scope = Scope {
    start: file.start,
    languages: Names("language", skills[..file.languages.size]),
    products: Names("skill", skills[file.languages.size..], first: file.languages.size),
    skills: Names("language or skill", skills),
    people: Names("person", (file.agents + file.trainers).map(person => "{person.name}")),
  }

  _ = Names("course", file.courses.map(course => "{course.name}"))

  agents = file.agents.map(entry => scope.person(entry, is_agent: true))
  trainers = file.trainers.map(entry => scope.person(entry, is_agent: false))
  parsed = Hub {
    start: file.start,
    week_count: file.weeks,
    skills,
    people: agents + trainers,
    calls: file.demand.map(entry => scope.call(entry)),
    courses: file.courses.map(entry => scope.course(entry)),
  }

  refuse_repeated_calls(parsed)
  parsed
}

fn refuse_repeated_calls(parsed: Hub) {
  var seen = Set<(Size, Size)>()
  for at, call in parsed.calls {
    if not seen.add((call.language, call.product)) {
      fail Invalid { message: "the demand for {parsed.call_name(at)} is listed twice" }
    }
  }
}

fn Scope.day(self, date: time.Date) -> Int { time.days_between(@start, date) }

fn Scope.person(self, entry: PersonEntry, is_agent: Bool) -> Person {
  languages = @languages.distinct_numbers(entry.languages, entry.name)
  products = @products.distinct_numbers(entry.skills, entry.name)
  Person {
    name: entry.name,
    hours: entry.hours,
    skills: languages + products,
    is_agent,
    leave: entry.leave.map(leave => Leave {
      first_day: @day(leave.from),
      last_day: @day(leave.to),
    }),
  }
}

fn Scope.call(self, entry: CallEntry) -> Call {
  owner = "the demand for {entry.language} {entry.skill}"
  var special_weeks = List<SpecialWeeks>()
  for special in entry.special {
    first = @day(special.from) / 7
    last = first + special.weeks - 1
    if special_weeks.any(other => first <= other.last and other.first <= last) {
      fail Invalid { message: "{owner}: the special weeks from {special.from} overlap others" }
    }

    demand = Demand { full: special.hours, minimum: special.minimum }
    special_weeks.push(SpecialWeeks { first, last, demand })
  }

  Call {
    language: @languages.number(entry.language, owner),
    product: @products.number(entry.skill, owner),
    usual: Demand { full: entry.hours, minimum: entry.minimum },
    special_weeks,
  }
}

fn Scope.course(self, entry: CourseEntry) -> Course {
  owner = "the course \"{entry.name}\""
  skill = @skills.number(entry.teaches, owner)
  prerequisites = @skills.distinct_numbers(entry.prerequisites, owner)
  if prerequisites.has(skill) { fail Invalid { message: "{owner} requires what it teaches" } }
  Course {
    name: entry.name,
    skill,
    prerequisites,
    weeks: entry.weeks,
    hours: entry.hours,
    seats: entry.seats,
    teachers: @people.distinct_numbers(entry.teachers, owner),
  }
}
