// Generated hubs, and a slow reading of the rules to judge the program by. It shares the program's
// record types and none of its functions.
import random
import time
import ./hub { Call, Course, Demand, Hub, Leave, Person, SpecialWeeks, Study }
import ./staffing { Class }

// Returns a hub with 2 or 3 languages and products, which is tight enough to need training.
pub fn random_hub(seed: u64) -> Hub {
  var rng = random.new(seed)
  language_count = 2 + rng.below(2)
  skill_count = language_count + 2 + rng.below(2)
  people = List.filled_by(4 + rng.below(6), at => random_person(edit rng, at, skill_count))
  var calls = List<Call>()
  for language in 0..language_count {
    for product in language_count..skill_count {
      if calls.size < 5 and rng.below(3) > 0 {
        calls.push(random_call(edit rng, language, product))
      }
    }
  }

  // Only a few of these hubs keep a minimum that nobody can meet.
  for edit call in calls {
    takers = people.filter(
      person => person.is_agent
        and person.skills.has(call.language)
        and person.skills.has(call.product)
    )
    if takers.is_empty() and rng.below(10) > 0 { call.usual.minimum = 0 }
  }

  Hub {
    start: time.Date.of(2027, 1, 11) else panic("that's a date"),
    week_count: 1 + rng.below(12),
    skills: List.filled_by(skill_count, skill => "skill{skill}"),
    courses: List.filled_by(
      7 + rng.below(6),
      at => random_course(edit rng, at, skill_count, people.size),
    ),
    people,
    calls,
  }
}

// Returns a hub whose weeks often miss their minimum: it has a peak for every call, in which
// whoever can take that call may be needed for all of their hours.
pub fn short_hub(seed: u64) -> Hub {
  var hub = random_hub(seed), rng = random.new(seed +% 1)
  hub.week_count = 5 + rng.below(4)
  for edit call in hub.calls {
    call.usual.minimum = max(call.usual.minimum, call.usual.full / 3)
    (first, peak) = (1 + rng.below(5), u32(20 + rng.below(60)))
    demand = Demand { full: peak + u32(rng.below(20)), minimum: peak }
    call.special_weeks = [SpecialWeeks { first, last: first + rng.below(2), demand }]
  }

  hub
}

// Gives most agents a limit on study that a course or two would reach.
pub fn with_limits(take hub: Hub, seed: u64) -> Hub {
  var rng = random.new(seed +% 2)
  for edit person in hub.people {
    if not person.is_agent { continue }
    if rng.below(3) > 0 { person.study.weekly = rng.below(25) }
    if rng.below(3) > 0 { person.study.total = rng.below(70) }
  }

  hub
}

// Gives half of the people a few days off in most weeks, so that classes compete for days.
pub fn with_days_off(take hub: Hub, seed: u64) -> Hub {
  var rng = random.new(seed +% 4)
  week_count = hub.week_count
  for edit course in hub.courses { course.hours = 3 + rng.below(8) }
  for edit person in hub.people {
    if rng.below(2) == 0 { continue }
    for week in 0..week_count {
      first_day = 7 * week + [0, 0, 0, 1, 3][rng.below(5)]
      if rng.below(5) > 0 {
        person.leave.push(Leave { first_day, last_day: first_day + 1 + rng.below(3) })
      }
    }
  }

  hub
}

// Has half of the agents leave for good, at about the middle of the plan.
pub fn with_long_leave(take hub: Hub, seed: u64) -> Hub {
  var rng = random.new(seed +% 5)
  middle = 7 * hub.week_count / 2
  for edit person in hub.people {
    if person.is_agent and rng.below(2) == 0 {
      person.leave.push(Leave { first_day: middle - rng.below(7), last_day: 999 })
    }
  }

  hub
}

// Has agents want most of the skills, in no order, whether they have them or not.
pub fn with_wishes(take hub: Hub, seed: u64) -> Hub {
  var rng = random.new(seed +% 3)
  skill_count = hub.skills.size
  for edit person in hub.people {
    if not person.is_agent { continue }
    person.wants = some_of(edit rng, skill_count, 70)
    rng.shuffle(edit person.wants)
  }

  hub
}

// Runs the test on a hub of each kind, with limits on study and without.
pub fn each_hub(seed: u64) -> Hub {
  hub = if each(false, true) { short_hub(seed) } else { random_hub(seed) }
  if each(false, true) { with_limits(hub, seed) } else { hub }
}

fn some_of(edit rng: random.Rng, count: Size, percent: Int) -> List<Size> {
  var chosen = List<Size>()
  for at in 0..count {
    if rng.below(100) < percent { chosen.push(at) }
  }

  chosen
}

fn random_person(edit rng: random.Rng, at: Int, skill_count: Size) -> Person {
  Person {
    name: "person{at}",
    hours: [0, 12, 20, 37, 40, 40, 40, 40][rng.below(8)],
    skills: some_of(edit rng, skill_count, 45),
    is_agent: rng.below(8) > 0,
    leave: List.filled_by(none_to_three(edit rng), _ => random_leave(edit rng)),
  }
}

fn none_to_three(edit rng: random.Rng) -> Size { [0, 0, 0, 0, 1, 1, 2, 3][rng.below(8)] }

// One person's spells are in no order, and may overlap or begin before the plan.
fn random_leave(edit rng: random.Rng) -> Leave {
  first_day = rng.below(60) - 5
  Leave { first_day, last_day: first_day + rng.below(14) }
}

fn random_demand(edit rng: random.Rng, most: Size) -> Demand {
  full = rng.below(most)
  Demand { full: u32(full), minimum: u32(full * rng.below(4) / 3) }
}

fn random_call(edit rng: random.Rng, language: Size, product: Size) -> Call {
  var special_weeks = List<SpecialWeeks>(), last = -3
  for _ in 0..none_to_three(edit rng) {
    first = last + 1 + rng.below(12 / (special_weeks.size * 2 + 1))
    last = first + rng.below(2)
    special_weeks.push(SpecialWeeks { first, last, demand: random_demand(edit rng, 60) })
  }

  rng.shuffle(edit special_weeks)
  Call { language, product, usual: random_demand(edit rng, 28), special_weeks }
}

fn random_course(edit rng: random.Rng, at: Int, skill_count: Size, people: Size) -> Course {
  skill = rng.below(skill_count)
  Course {
    name: "course{at}",
    skill,
    prerequisites: some_of(edit rng, skill_count, 20).filter(other => other != skill),
    weeks: u32(1 + rng.below(3)),
    hours: 1 + rng.below(20),
    seats: u32(1 + rng.below(3)),
    teachers: some_of(edit rng, people, 70),
  }
}

pub fn knows(hub: Hub, classes: [Class], person: Size, skill: Size, week: Int) -> Bool {
  hub.people[person].skills.has(skill) or classes.any(class => {
    last_week = class.first_week + class.course.weeks - 1
    class.course.skill == skill and class.trainees.has(person) and last_week < week
  })
}

// By Hall's theorem, the hours that can't be covered are the most by which a set of calls needs
// more than all who can take one of them have.
pub fn uncovered(hub: Hub, classes: [Class], week: Int, needs: [Int], hours: [Int]) -> Int {
  var worst = 0
  for set in 0..(1 << hub.calls.size) {
    var excess = 0, takes_one = List.filled(hub.people.size, false)
    for at, call in hub.calls {
      if (set >> at) & 1 == 0 { continue }
      excess += needs[at]
      for person in 0..hub.people.size {
        if knows(hub, classes, person, call.language, week)
            and knows(hub, classes, person, call.product, week) {
          takes_one[person] = true
        }
      }
    }

    for at, person in hub.people {
      if person.is_agent and takes_one[at] { excess -= hours[at] }
    }

    worst = max(worst, excess)
  }

  worst
}

// The uncovered hours of an ordinary week after the classes: of its minimum, and of all its demand.
pub fn ordinary_gap(hub: Hub, classes: [Class], away: Size?) -> (Int, Int) {
  var hours = hub.people.map(person => Int(person.hours))
  if away is some(agent) { hours[agent] = 0 }
  minimum = hub.calls.map(call => Int(call.usual.minimum))
  full = hub.calls.map(call => Int(call.usual.full))
  (
    uncovered(hub, classes, hub.week_count, minimum, hours),
    uncovered(hub, classes, hub.week_count, full, hours),
  )
}

// The sum of the gaps, with everyone in and with each agent away.
pub fn risk(hub: Hub, classes: [Class]) -> (Int, Int) {
  var total = ordinary_gap(hub, classes, none)
  for number, person in hub.people {
    if not person.is_agent { continue }
    gap = ordinary_gap(hub, classes, number)
    total = (total.0 + gap.0, total.1 + gap.1)
  }

  total
}

// A group of calls that's short in an ordinary week, and everyone who could help with it.
pub data Shortfall { calls: List<Size>, takers: List<Size>, away: Size?, hours: Int }

pub fn takers_of(hub: Hub, classes: [Class], calls: [Size]) -> List<Size> {
  List.filled_by(hub.people.size, person => Size(person)).filter(person => {
    hub.people[person].is_agent and hub.people[person].hours > 0 and calls.any(at => {
      knows(hub, classes, person, hub.calls[at].language, hub.week_count)
        and knows(hub, classes, person, hub.calls[at].product, hub.week_count)
    })
  })
}

fn shortfall_of(hub: Hub, classes: [Class], calls: [Size], away: Size?) -> Shortfall {
  takers = takers_of(hub, classes, calls)
  demand = calls.sum(at => Int(hub.calls[at].usual.full))
  supply = takers.filter(person => away != person).sum(person => Int(hub.people[person].hours))
  Shortfall { calls: calls.sorted(), takers, away, hours: demand - supply }
}

// The smallest set of calls with the worst shortfall, in parts that share nobody who's at work.
// An absence is blamed for the parts that the agent could have helped with.
pub fn shortfalls(hub: Hub, classes: [Class], away: Size?) -> List<Shortfall> {
  all_calls = List.filled_by(hub.calls.size, call => Size(call))
  sets = List.filled_by(1 << hub.calls.size, set => all_calls.filter(at => (set >> at) & 1 == 1))
  worst = sets.min_by(calls => (-shortfall_of(hub, classes, calls, away).hours, calls.size))
    else panic("there's always the empty set")
  var parts = List<List<Size>>()
  for call in worst {
    at_work = takers_of(hub, classes, [call]).filter(person => away != person)
    rivals = parts.filter(part => takers_of(hub, classes, part).any(person => at_work.has(person)))
    parts.retain(part => not rivals.has(part))
    parts.push(rivals.flat_map(part => copy part) + [call])
  }

  parts
    .map(part => shortfall_of(hub, classes, part, away))
    .filter(short => away is none or short.takers.any(person => away == person))
}

pub fn hours_left(hub: Hub, classes: [Class], number: Size, week: Int) -> Int {
  person = hub.people[number]
  days_off = [0, 1, 2, 3, 4].count(weekday => {
    person.leave.any(leave => leave.first_day <= 7 * week + weekday <= leave.last_day)
  })

  attended =
    running_in(classes, week).filter(class => (class.trainees + [class.teacher]).has(number))
  person.hours * (5 - days_off) / 5 - attended.sum(class => Int(class.course.hours))
}

pub fn is_on_long_leave(hub: Hub, person: Person) -> Bool {
  days_off = List.filled_by(7 * hub.week_count, day => day).count(day => {
    day % 7 < 5 and person.leave.any(leave => leave.first_day <= day <= leave.last_day)
  })

  2 * days_off > 5 * hub.week_count
}

fn running_in(classes: [Class], week: Int) -> List<Class> {
  classes.filter(class => 0 <= week - class.first_week < class.course.weeks)
}

fn demand_in(call: Call, week: Int) -> Demand {
  for special in call.special_weeks {
    if special.first <= week <= special.last { return special.demand }
  }

  call.usual
}

// The uncovered hours of one of the plan's weeks: of its minimum, and of all its demand.
pub fn week_gap(hub: Hub, classes: [Class], week: Int, away: Size? = none) -> (Int, Int) {
  var hours = List.filled_by(hub.people.size, person => hours_left(hub, classes, person, week))
  if away is some(agent) { hours[agent] = 0 }
  minimum = hub.calls.map(call => Int(demand_in(call, week).minimum))
  full = hub.calls.map(call => Int(demand_in(call, week).full))
  (uncovered(hub, classes, week, minimum, hours), uncovered(hub, classes, week, full, hours))
}

pub fn hours_under(hub: Hub, classes: [Class]) -> Int {
  List.filled_by(hub.week_count, week => week_gap(hub, classes, week).0).sum()
}

// The gaps of an ordinary week with each person away, and then with nobody away.
pub fn ordinary_gaps(hub: Hub, classes: [Class]) -> List<(Int, Int)> {
  List.filled_by(hub.people.size, person => ordinary_gap(hub, classes, Size(person)))
    + [ordinary_gap(hub, classes, none)]
}

// The classes without one seat, or any that then lacks a prerequisite or a qualified teacher.
pub fn without_chain(hub: Hub, classes: [Class], at: Size, trainee: Size) -> List<Class> {
  var left = copy classes
  left[at].trainees.retain(other => other != trainee)
  for _ in classes {
    before = copy left
    for edit class in left {
      (course, week) = (copy class.course, class.first_week)
      if not knows(hub, before, class.teacher, course.skill, week) { class.trainees = [] }
      class.trainees.retain(other => {
        course.prerequisites.all(skill => knows(hub, before, other, skill, week))
      })
    }
  }

  left.filter(class => not class.trainees.is_empty())
}

fn can_meet_on(hub: Hub, class: Class, day: Int) -> Bool {
  spells = (class.trainees + [class.teacher]).flat_map(number => copy hub.people[number].leave)
  not spells.any(leave => leave.first_day <= day <= leave.last_day)
}

// Each weekday holds a fifth of a person's hours. Every group of their classes has to fit in the
// days on which one of the group can meet.
pub fn overfills_days(hub: Hub, classes: [Class], person: Size, week: Int) -> Bool {
  var groups: List<List<Class>> = [[]]
  for class in running_in(classes, week) {
    if not (class.trainees + [class.teacher]).has(person) { continue }
    groups.append(groups.map(group => group + [class]))
  }

  groups.any(group => {
    days = [0, 1, 2, 3, 4].count(weekday => {
      group.any(class => can_meet_on(hub, class, 7 * week + weekday))
    })

    5 * group.sum(class => Int(class.course.hours)) > days * hub.people[person].hours
  })
}

fn studies_too_much(hub: Hub, classes: [Class], person: Size) -> Bool {
  Study { weekly, total } = hub.people[person].study
  attended = classes.filter(class => class.trainees.has(person))
  by_week = List.filled_by(hub.week_count, week => {
    running_in(attended, week).sum(class => Int(class.course.hours))
  })

  (weekly is some(most) and by_week.any(hours => hours > most))
    or (total is some(in_all) and by_week.sum() > in_all)
}

// Class by class, each agent who wants its skill and wouldn't otherwise get it takes a seat, if the
// whole calendar is then still allowed.
pub fn with_volunteers(hub: Hub, planned: [Class]) -> List<Class> {
  var classes = copy planned
  for at, class in planned {
    for number, person in hub.people {
      if not person.wants.has(class.course.skill) { continue }
      if knows(hub, classes, number, class.course.skill, hub.week_count) { continue }
      var fuller = copy classes
      fuller[at].trainees.push(number)
      if is_allowed(hub, fuller) { classes = fuller }
    }
  }

  classes
}

// Rules 1 to 4 and 10 of NOTES.md.
pub fn is_allowed(hub: Hub, classes: [Class]) -> Bool {
  for class in classes {
    course = class.course
    if not hub.courses.has(course) or not course.teachers.has(class.teacher) { return false }
    if class.first_week + course.weeks > hub.week_count { return false }
    if class.trainees.is_empty() or class.trainees.size > course.seats { return false }
    if Set.of(class.trainees + [class.teacher]).size != class.trainees.size + 1 { return false }
    if not knows(hub, classes, class.teacher, course.skill, class.first_week) { return false }
    for trainee in class.trainees {
      if not hub.people[trainee].is_agent { return false }
      if studies_too_much(hub, classes, trainee) { return false }
      for skill in course.prerequisites {
        if not knows(hub, classes, trainee, skill, class.first_week) { return false }
      }
    }
  }

  for week in 0..hub.week_count {
    if running_in(classes, week).is_empty() { continue }
    for person in 0..hub.people.size {
      if overfills_days(hub, classes, person, week) { return false }
    }

    hours = List.filled_by(hub.people.size, person => hours_left(hub, classes, person, week))
    if hours.any(left => left < 0) { return false }
    needs = hub.calls.map(call => Int(demand_in(call, week).minimum))
    at_work = List.filled_by(hub.people.size, person => hours_left(hub, [], person, week))
    anyway = uncovered(hub, classes, week, needs, at_work)
    if uncovered(hub, classes, week, needs, hours) > anyway { return false }
  }

  true
}
