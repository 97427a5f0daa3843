// Reads the manager's JSON file, and turns its names and dates into a Hub's numbers.
import json { Json }
import scan
import time
import unicode
import ./hub { Call, Course, Demand, Hours, Hub, Leave, Limit, Person, SpecialWeeks, Study }

pub data Invalid { message: Text }

type Name = Text where is_printable(it), "can't be blank or hold control characters"
type Positive = u32 where it >= 1, "must be at least 1"
type Monday = time.Date where it.weekday() == 1, "must be a Monday"

data HubEntry is Json {
  start: Monday,
  weeks: Positive,
  languages: List<Name>,
  skills: List<Name>,
  agents: List<PersonEntry>,
  trainers: List<PersonEntry> = [],
  demand: List<CallEntry>,
  courses: List<CourseEntry> = [],
  study: StudyEntry = StudyEntry {},
}

data PersonEntry {
  name: Name,
  hours: Hours,
  languages: List<Name> = [],
  skills: List<Name> = [],
  leave: List<LeaveEntry> = [],
  study: StudyEntry? = none,
  wants: List<Name>? = none,
}

data StudyEntry { weekly: Limit? = none, total: Limit? = none }

// A null could be taken to lift the hub's limit or to keep it, so it's refused.
PersonEntry is Json { null_is_none = false }
StudyEntry is Json { null_is_none = false }

data LeaveEntry { from: time.Date, to: time.Date } where from <= to, "ends before it starts"

data CallEntry {
  language: Name,
  skill: Name,
  hours: u32,
  minimum: u32,
  special: List<SpecialEntry> = [],
} where minimum <= hours, "has a minimum above its hours"

data SpecialEntry { from: Monday, weeks: Positive, hours: u32, minimum: u32 }
  where minimum <= hours, "has a minimum above its hours"

data CourseEntry {
  name: Name,
  teaches: Name,
  prerequisites: List<Name> = [],
  weeks: Positive,
  hours: Hours,
  seats: Positive,
  teachers: List<Name>,
} where hours >= 1, "must take at least 1 hour a week"

fn is_printable(name: Str) -> Bool {
  not unicode.trim(name).is_empty() and not name.char_list().any(c => c.is_unsafe_to_print())
}

// The hub holds all that the file says, and nothing else.
spec fn is_hub_of(parsed: Hub, file: HubEntry) -> Bool {
  opaque

  people = file.agents + file.trainers
  names = parsed.people.map(person => person.name)
  parsed.start == file.start
    and parsed.week_count == file.weeks
    and parsed.skills == file.languages + file.skills
    and parsed.people.size == people.size
    and parsed.calls.size == file.demand.size
    and parsed.courses.size == file.courses.size
    and every at, person in parsed.people {
      is_person_of(person, people[at], file.start, parsed.skills)
        and person.is_agent == (at < file.agents.size)
        and has_limits_of(person, people[at], file.study)
    }
    and every at, call in parsed.calls {
      is_call_of(call, file.demand[at], file.start, parsed.skills)
    }
    and every at, course in parsed.courses {
      is_course_of(course, file.courses[at], parsed.skills, names)
    }
}

spec fn is_person_of(person: Person, entry: PersonEntry, start: time.Date, skills: [Text]) -> Bool {
  opaque

  person.name == entry.name
    and person.hours == entry.hours
    and are_numbers_of(person.skills, entry.languages + entry.skills, skills)
    and are_numbers_of(person.wants, entry.wants else [], skills)
    and (person.is_agent or entry.wants is none)
    and person.leave.size == entry.leave.size
    and every at, leave in person.leave {
      leave.first_day == time.days_between(start, entry.leave[at].from)
        and leave.last_day == time.days_between(start, entry.leave[at].to)
    }
}

// Each of an agent's limits is their own if they have one, and otherwise the hub's.
spec fn has_limits_of(person: Person, entry: PersonEntry, shared: StudyEntry) -> Bool {
  opaque

  if not person.is_agent { return entry.study is none and person.study == Study {} }
  own = entry.study else StudyEntry {}
  person.study.weekly == (if own.weekly is none { shared.weekly } else { own.weekly })
    and person.study.total == (if own.total is none { shared.total } else { own.total })
}

spec fn is_call_of(call: Call, entry: CallEntry, start: time.Date, skills: [Text]) -> Bool {
  opaque

  is_number_of(call.language, entry.language, skills)
    and is_number_of(call.product, entry.skill, skills)
    and call.usual.full == entry.hours
    and call.usual.minimum == entry.minimum
    and call.special_weeks.size == entry.special.size
    and every at, special in call.special_weeks { is_special_of(special, entry.special[at], start) }
    and are_apart(call.special_weeks)
}

spec fn is_special_of(special: SpecialWeeks, entry: SpecialEntry, start: time.Date) -> Bool {
  7 * special.first == time.days_between(start, entry.from)
    and special.last - special.first + 1 == entry.weeks
    and special.demand.full == entry.hours
    and special.demand.minimum == entry.minimum
}

// No week is in two runs, so each week has just one demand.
spec fn are_apart(runs: [SpecialWeeks]) -> Bool {
  every at, run in runs {
    every earlier in 0..at {
      runs[earlier].last < run.first or run.last < runs[earlier].first
    }
  }
}

spec fn is_course_of(course: Course, entry: CourseEntry, skills: [Text], people: [Text]) -> Bool {
  opaque

  course.name == entry.name
    and is_number_of(course.skill, entry.teaches, skills)
    and are_numbers_of(course.prerequisites, entry.prerequisites, skills)
    and course.weeks == entry.weeks
    and course.hours == entry.hours
    and course.seats == entry.seats
    and are_numbers_of(course.teachers, entry.teachers, people)
}

spec fn are_numbers_of(numbers: [Size], names: [Name], declared: [Text]) -> Bool {
  every name in names {
    any number in numbers { is_number_of(number, name, declared) }
  }
    and every number in numbers {
      any name in names { is_number_of(number, name, declared) }
    }
}

spec fn is_number_of(number: Size, name: Str, declared: [Text]) -> Bool {
  number < declared.size and unicode.name_key(declared[number]) == unicode.name_key(name)
}

// The names of one sort of thing, numbered by their places among those that the file declares.
type Names { noun: Text, numbers: Map<Text, Size>, declared: List<Text> }
  claim every key, number in @numbers {
    number < @declared.size and unicode.name_key(@declared[number]) == key
  }

// Holds the names from `first` up to `end`, or to the last one.
fn Names.new(noun: Str, declared: [Text], first: Size = 0, end: Size? = none) -> Names {
  claim if succeeds { result.declared == declared }

  var numbers = Map<Text, Size>()
  for at in first..(end else declared.size) {
    name = declared[at]
    key = unicode.name_key(name)
    if numbers.has(key) {
      fail Invalid { message: "the {noun} \"{name}\" is listed twice" }
    }

    numbers[key] = at
  }

  Names { noun, numbers, declared: copy declared }
}

// `owner` is the entry that uses the name, for the message.
fn Names.number(self, name: Str, owner: Str) -> Size {
  claim if succeeds { is_number_of(result, name, @declared) }

  @numbers.get(unicode.name_key(name))
    else fail Invalid { message: "{owner}: there's no {@noun} called \"{name}\"" }
}

fn Names.distinct_numbers(self, names: [Name], owner: Str) -> List<Size> {
  claim if succeeds { are_numbers_of(result, names, @declared) }

  var numbers = List<Size>()
  for name in names { numbers.push_unique(@number(name, owner)) }
  numbers
}

// What an entry can refer to.
type Scope {
  start: Monday,
  study: StudyEntry,
  languages: Names,
  products: Names,
  skills: Names,
  people: Names,
}
  claim @languages.declared == @skills.declared and @products.declared == @skills.declared

pub fn parse(text: Str) -> Hub {
  claim if succeeds { is_hub_of(result, json.decode_strict<HubEntry>(text)) }

  file = json.decode_strict<HubEntry>(text) catch e {
    place = if e.offset is some(at) { "line {scan.position(text, at).line}: " } else { "" }
    fail Invalid { message: "{place}{e}" }
  }

  hub_of(file)
}

fn hub_of(file: HubEntry) -> Hub {
  claim if succeeds { is_hub_of(result, file) }

  if file.start.plus_days(Int(file.weeks) * 7) is none {
    fail Invalid { message: "{file.weeks} weeks from {file.start} is past the last possible date" }
  }

  skills: List<Text> = (file.languages + file.skills).map(name => "{name}")
  scope = Scope {
    start: file.start,
    study: file.study,
    languages: Names("language", skills, end: file.languages.size),
    products: Names("skill", skills, first: file.languages.size),
    skills: Names("language or skill", skills),
    people: Names("person", (file.agents + file.trainers).map(person => "{person.name}")),
  }

  _ = Names("course", file.courses.map(course => "{course.name}"))

  agents = file.agents.map(entry => scope.person(entry, is_agent: true))
  trainers = file.trainers.map(entry => scope.person(entry, is_agent: false))
  parsed = Hub {
    start: file.start,
    week_count: file.weeks,
    skills,
    people: agents + trainers,
    calls: file.demand.map(entry => scope.call(entry)),
    courses: file.courses.map(entry => scope.course(entry)),
  }

  // The teachers' names were numbered in the order of the hub's people.
  prove parsed.people.map(person => person.name) == scope.people.declared
  refuse_repeated_calls(parsed)
  parsed
}

fn refuse_repeated_calls(parsed: Hub) {
  var seen = Set<(Size, Size)>()
  for at, call in parsed.calls {
    if not seen.add((call.language, call.product)) {
      fail Invalid { message: "the demand for {parsed.call_name(at)} is listed twice" }
    }
  }
}

fn Scope.day(self, date: time.Date) -> Int { time.days_between(@start, date) }

fn Scope.person(self, entry: PersonEntry, is_agent: Bool) -> Person {
  claim if succeeds {
    is_person_of(result, entry, @start, @skills.declared) and result.is_agent == is_agent
  }

  claim if succeeds { has_limits_of(result, entry, @study) }

  if not is_agent and entry.study is not none {
    fail Invalid { message: "{entry.name}: a trainer takes no courses, so can't have \"study\"" }
  }

  if not is_agent and entry.wants is not none {
    fail Invalid { message: "{entry.name}: a trainer takes no courses, so can't have \"wants\"" }
  }

  study = Study {
    weekly: entry.study?.weekly else @study.weekly,
    total: entry.study?.total else @study.total,
  }

  languages = @languages.distinct_numbers(entry.languages, entry.name)
  products = @products.distinct_numbers(entry.skills, entry.name)
  Person {
    name: entry.name,
    hours: entry.hours,
    skills: languages + products,
    is_agent,
    leave: entry.leave.map(leave => Leave {
      first_day: @day(leave.from),
      last_day: @day(leave.to),
    }),
    study: if is_agent { study } else { Study {} },
    wants: @skills.distinct_numbers(entry.wants else [], entry.name),
  }
}

fn Scope.call(self, entry: CallEntry) -> Call {
  claim if succeeds { is_call_of(result, entry, @start, @skills.declared) }

  owner = "the demand for {entry.language} {entry.skill}"
  var special_weeks = List<SpecialWeeks>()
  for special in entry.special {
    first = @day(special.from) / 7
    last = first + special.weeks - 1
    if special_weeks.any(other => first <= other.last and other.first <= last) {
      fail Invalid { message: "{owner}: the special weeks from {special.from} overlap others" }
    }

    demand = Demand { full: special.hours, minimum: special.minimum }
    special_weeks.push(SpecialWeeks { first, last, demand })
  }

  Call {
    language: @languages.number(entry.language, owner),
    product: @products.number(entry.skill, owner),
    usual: Demand { full: entry.hours, minimum: entry.minimum },
    special_weeks,
  }
}

fn Scope.course(self, entry: CourseEntry) -> Course {
  claim if succeeds {
    is_course_of(result, entry, @skills.declared, @people.declared)
  }

  owner = "the course \"{entry.name}\""
  skill = @skills.number(entry.teaches, owner)
  prerequisites = @skills.distinct_numbers(entry.prerequisites, owner)
  if prerequisites.has(skill) { fail Invalid { message: "{owner} requires what it teaches" } }
  Course {
    name: entry.name,
    skill,
    prerequisites,
    weeks: entry.weeks,
    hours: entry.hours,
    seats: entry.seats,
    teachers: @people.distinct_numbers(entry.teachers, owner),
  }
}
