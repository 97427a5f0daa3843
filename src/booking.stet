// Finds a teacher and dates for one step of a route, around the classes that are booked already.
// A new class takes hours in its own weeks, and adds skills after them. Those skills matter too:
// they can make a trainee needed in a later short week, when another class has them.
import parallel
import ./calendar
import ./hub { Course, Hub, is_within }
import ./spare_time { SpareTime }
import ./staffing { Class }

// `end` is the first week in which the whole route is finished.
pub data Booking { classes: List<Class>, end: Int }

// Books each class again, if that makes it sooner or lets it join another. Its trainees have their
// skill no later, so the other classes are still qualified. Returns whether any class moved.
pub fn bring_forward(hub: Hub, edit classes: List<Class>) -> Bool {
  var has_moved = false
  for at in reverse 0..classes.size {
    var rebooked = copy classes
    class = rebooked.remove(at)
    var spare = SpareTime()
    end = enroll(hub, edit rebooked, edit spare, class.trainees, class.course, class.end())
      else panic("a class can keep the dates that it has")
    if (end, rebooked.size) < (class.end(), classes.size) {
      classes = rebooked
      has_moved = true
    }
  }

  has_moved
}

// Puts trainees in one class, and returns its end. Free seats are preferred to a new class on the
// same dates, since they take no more of a teacher's time.
pub fn enroll(
  hub: Hub,
  edit classes: List<Class>,
  edit spare: SpareTime,
  trainees: [Size],
  course: Course,
  latest_end: Int,
  met_weeks: Set<Int> = Set(),
) -> Int? {
  if not fits_total_limits(hub, classes, trainees, course) { return none }
  var free_from =
    course.teachers.map(teacher => qualified_from(hub, classes, teacher, course.skill))
  var from = 0
  while spare.first_start(hub, classes, trainees, course, from, latest_end) is some(week) {
    from = week + 1
    if not fits_weekly_limits(hub, classes, trainees, course, week) { continue }
    if join_class(hub, edit classes, trainees, course, week, met_weeks)
        or open_class(
          hub,
          edit classes,
          edit spare,
          trainees,
          course,
          week,
          met_weeks,
          edit free_from,
        ) {
      return week + course.weeks
    }
  }

  none
}

// The first week in which a person has a skill, or else the week after the plan.
fn qualified_from(hub: Hub, classes: [Class], person: Size, skill: Size) -> Int {
  if hub.people[person].skills.has(skill) { return 0 }
  var week = Int(hub.week_count)
  for class in classes {
    if class.course.skill == skill and class.trainees.has(person) { week = min(week, class.end()) }
  }

  week
}

fn fits_weekly_limits(
  hub: Hub,
  classes: [Class],
  trainees: [Size],
  course: Course,
  first_week: Int,
) -> Bool {
  trainees.all(trainee => {
    every week in first_week..first_week + course.weeks {
      hours = staffing.hours_studied_in(classes, trainee, week) + course.hours
      is_within(hours, hub.people[trainee].study.weekly)
    }
  })
}

pub fn fits_total_limits(hub: Hub, classes: [Class], trainees: [Size], course: Course) -> Bool {
  trainees.all(trainee => {
    hours = staffing.hours_studied(classes, trainee) + course.total_hours()
    is_within(hours, hub.people[trainee].study.total)
  })
}

fn join_class(
  hub: Hub,
  edit classes: List<Class>,
  trainees: [Size],
  course: Course,
  week: Size,
  met_weeks: Set<Int>,
) -> Bool {
  for at in 0..classes.size {
    if classes[at].first_week != week or classes[at].course != course { continue }
    if take_seats(hub, edit classes, at, trainees, met_weeks) { return true }
  }

  false
}

// Gives free seats in one class to agents who aren't in it, or returns false if that would break a
// rule.
pub fn take_seats(
  hub: Hub,
  edit classes: List<Class>,
  at: Size,
  trainees: [Size],
  met_weeks: Set<Int>,
) -> Bool {
  claim calendar.are_same_classes(classes, old classes)
  claim every number, class in classes {
    had = (old classes)[number].trainees
    class.trainees == if result and number == at { had + trainees } else { had }
  }

  seats_taken = classes[at].trainees.size
  if seats_taken + trainees.size > classes[at].course.seats { return false }
  if not fits_total_limits(hub, classes, trainees, classes[at].course) { return false }
  classes[at].trainees.extend(trainees)
  if calendar.is_qualified(hub, classes, classes[at])
      and last_bad_week(hub, classes, classes[at]) is none
      and last_spoiled_week(hub, classes, classes[at], met_weeks) is none {
    return true
  }

  classes[at].trainees.truncate(seats_taken)
  false
}

// Of the teachers who could start that week, this picks the one whom the phones miss least.
// `free_from` remembers, for each teacher, the first start that hasn't been found not to work.
fn open_class(
  hub: Hub,
  edit classes: List<Class>,
  edit spare: SpareTime,
  trainees: [Size],
  course: Course,
  week: Size,
  met_weeks: Set<Int>,
  edit free_from: [Int],
) -> Bool {
  var possible = List<(Size, Class, Int)>()
  for at, teacher in course.teachers {
    if trainees.has(teacher) or week < free_from[at] { continue }
    class = Class { course, first_week: week, teacher, trainees: copy trainees }
    if not calendar.is_qualified(hub, classes, class) { continue }
    if spare.last_busy_week(hub, classes, [teacher], course, week) is some(busy_week) {
      free_from[at] = busy_week + 1
      continue
    }

    classes.push(copy class)
    possible.push((at, class, staffing.week_rota(hub, classes, week, :full).shortfall()))
    _ = classes.pop()
  }

  for (at, class, _) in possible.sorted_by(((_, _, shortfall)) => shortfall) {
    classes.push(copy class)
    if last_bad_week(hub, classes, class) is some(bad_week) {
      free_from[at] = bad_week + 1
      _ = classes.pop()
      continue
    }

    spoiled_week = last_spoiled_week(hub, classes, class, met_weeks) else return true

    // Whoever teaches it, the class can't be over before that week.
    for edit start in free_from { start = max(start, spoiled_week + 1 - course.weeks) }
    _ = classes.pop()
    break
  }

  false
}

fn last_bad_week(hub: Hub, classes: [Class], class: Class) -> Int? {
  for week in reverse class.first_week..class.end() {
    if calendar.week_fault(hub, classes, week) is not none { return week }
  }

  none
}

// The last week after a class in which the other classes take hours that its skill could have
// given to the minimum. That can't be a week that meets its minimum without the skill.
fn last_spoiled_week(hub: Hub, classes: [Class], class: Class, met_weeks: Set<Int>) -> Int? {
  end = classes.map(other => other.end()).max() else panic("the class is one of them")
  weeks = List.filled_by(end - class.end(), later => class.end() + later).filter(week => {
    not met_weeks.has(week) and classes.any(other => other.runs_in(week))
  })

  is_spared = parallel.map(weeks, week => calendar.spares_minimum(hub, classes, week))
  weeks[try is_spared.find_last_where(spared => not spared)]
}
