// Finds a teacher and dates for one step of a route, around the classes that are booked already.
// A new class takes hours in its own weeks, and adds skills after them. Those skills matter too:
// they can make a trainee needed in a later short week, when another class has them.
import parallel
import ./calendar
import ./hub { Course, Hub, is_within }
import ./spare_time { SpareTime }
import ./staffing { Class }

// `end` is the first week in which the whole route is finished.
pub data Booking { classes: List<Class>, end: Int }

// Books each class again, if that makes it sooner or lets it join another. Its trainees have their
// skill no later, so the other classes are still qualified. Returns whether any class moved.
pub fn bring_forward(hub: Hub, edit classes: List<Class>) -> Bool {
  var has_moved = false
  for at in reverse 0..classes.size {
    var rebooked = copy classes
    class = rebooked.remove(at)
    var spare = SpareTime()
    end = enroll(hub, edit rebooked, edit spare, class.trainees, class.course, class.end())
      else panic("a class can keep the dates that it has")
    if (end, rebooked.size) < (class.end(), classes.size) {
      classes = rebooked
      has_moved = true
    }
  }

  has_moved
}

// Puts trainees in one class, and returns its end. Free seats are preferred to a new class on the
// same dates, since they take no more of a teacher's time. A caller can save time by giving any
// weeks that are known to meet their minimum.
pub fn enroll(
  hub: Hub,
  edit classes: List<Class>,
  edit spare: SpareTime,
  trainees: [Size],
  course: Course,
  latest_end: Int,
  met_weeks: Set<Int> = Set(),
) -> Int? {
  if not fits_total_limits(hub, classes, trainees, course) { return none }
  free_from = course.teachers.map(teacher => qualified_from(hub, classes, teacher, course.skill))
  var wanted = NewClass { hub, course, trainees, met_weeks, free_from }, from = 0
  while spare.first_start(hub, classes, trainees, course, from, latest_end) is some(week) {
    from = week + 1
    if not fits_weekly_limits(hub, classes, trainees, course, week) { continue }
    end = week + course.weeks
    if join_class(hub, edit classes, trainees, course, week, met_weeks) { return end }
    options = wanted.options_in(week, edit classes, edit spare)
    if wanted.open(edit classes, options) { return end }
  }

  none
}

// The first week in which a person has a skill, or else the week after the plan.
fn qualified_from(hub: Hub, classes: [Class], person: Size, skill: Size) -> Int {
  if hub.people[person].skills.has(skill) { return 0 }
  var week = Int(hub.week_count)
  for class in classes {
    if class.course.skill == skill and class.trainees.has(person) { week = min(week, class.end()) }
  }

  week
}

fn fits_weekly_limits(
  hub: Hub,
  classes: [Class],
  trainees: [Size],
  course: Course,
  first_week: Int,
) -> Bool {
  trainees.all(trainee => {
    every week in first_week..first_week + course.weeks {
      hours = staffing.hours_studied_in(classes, trainee, week) + course.hours
      is_within(hours, hub.people[trainee].study.weekly)
    }
  })
}

pub fn fits_total_limits(hub: Hub, classes: [Class], trainees: [Size], course: Course) -> Bool {
  trainees.all(trainee => {
    hours = staffing.hours_studied(classes, trainee) + course.total_hours()
    is_within(hours, hub.people[trainee].study.total)
  })
}

fn join_class(
  hub: Hub,
  edit classes: List<Class>,
  trainees: [Size],
  course: Course,
  week: Size,
  met_weeks: Set<Int>,
) -> Bool {
  for at in 0..classes.size {
    if classes[at].first_week != week or classes[at].course != course { continue }
    if take_seats(hub, edit classes, at, trainees, met_weeks) { return true }
  }

  false
}

// Gives free seats in one class to agents who aren't in it, or returns false if that would break a
// rule.
pub fn take_seats(
  hub: Hub,
  edit classes: List<Class>,
  at: Size,
  trainees: [Size],
  met_weeks: Set<Int>,
) -> Bool {
  claim calendar.are_same_classes(classes, old classes)
  claim every number, class in classes {
    had = (old classes)[number].trainees
    class.trainees == if result and number == at { had + trainees } else { had }
  }

  seats_taken = classes[at].trainees.size
  if seats_taken + trainees.size > classes[at].course.seats { return false }
  if not fits_total_limits(hub, classes, trainees, classes[at].course) { return false }
  classes[at].trainees.extend(trainees)
  if calendar.is_qualified(hub, classes, classes[at])
      and last_bad_week(hub, classes, classes[at]) is none
      and last_spoiled_week(hub, classes, classes[at], met_weeks) is none {
    return true
  }

  classes[at].trainees.truncate(seats_taken)
  false
}

// A class that's wanted, and has no teacher or dates yet. Its weeks are tried in order.
type NewClass {
  hub: read Hub,
  course: read Course,
  trainees: [Size],

  // These two only save time.
  met_weeks: read Set<Int>,  // some weeks that are known to meet their minimum
  free_from: List<Int>,      // for each of the course's teachers, the first start that might work
}

// The class with one of the course's teachers, who is at `position` in its list. `shortfall` is the
// hours of calls that would go unanswered in its first week.
data Option { class: Class, position: Size, shortfall: Int }

// The class with each teacher who could start that week, and first the one whom the phones miss
// least. `classes` ends as it began.
fn NewClass.options_in(
  edit self,
  week: Size,
  edit classes: List<Class>,
  edit spare: SpareTime,
) -> List<Option> {
  var options = List<Option>()
  for position, teacher in @course.teachers {
    if @trainees.has(teacher) or week < @free_from[position] { continue }
    class = Class { course: @course, first_week: week, teacher, trainees: copy @trainees }
    if not calendar.is_qualified(@hub, classes, class) { continue }
    if spare.last_busy_week(@hub, classes, [teacher], @course, week) is some(busy_week) {
      @free_from[position] = busy_week + 1
      continue
    }

    classes.push(copy class)
    shortfall = staffing.week_rota(@hub, classes, week, :full).shortfall()
    _ = classes.pop()
    options.push(Option { class, position, shortfall })
  }

  options.sort_by(option => option.shortfall)
  options
}

// Adds the first option that keeps the rules, or returns false if none does.
fn NewClass.open(edit self, edit classes: List<Class>, options: [Option]) -> Bool {
  for option in options {
    classes.push(copy option.class)
    if last_bad_week(@hub, classes, option.class) is some(bad_week) {
      @free_from[option.position] = bad_week + 1
      _ = classes.pop()
      continue
    }

    spoiled_week = last_spoiled_week(@hub, classes, option.class, @met_weeks) else return true

    // Whoever teaches it, the class can't be over before that week.
    for edit start in @free_from { start = max(start, spoiled_week + 1 - @course.weeks) }
    _ = classes.pop()
    break
  }

  false
}

fn last_bad_week(hub: Hub, classes: [Class], class: Class) -> Int? {
  for week in reverse class.first_week..class.end() {
    if calendar.week_fault(hub, classes, week) is not none { return week }
  }

  none
}

// The last week after a class in which the other classes take hours that its skill could have
// given to the minimum. That can't be a week that meets its minimum without the skill.
fn last_spoiled_week(hub: Hub, classes: [Class], class: Class, met_weeks: Set<Int>) -> Int? {
  end = classes.map(other => other.end()).max() else panic("the class is one of them")
  weeks = List.filled_by(end - class.end(), later => class.end() + later).filter(week => {
    not met_weeks.has(week) and classes.any(other => other.runs_in(week))
  })

  is_spared = parallel.map(weeks, week => calendar.spares_minimum(hub, classes, week))
  weeks[try is_spared.find_last_where(spared => not spared)]
}
