// The rules that every training calendar has to keep. The planner only proposes classes, and
// nothing is printed about them until they've become a Calendar here.
import ./hub { Hours, Hub, hours_after_leave, is_on_leave, is_within, working_days }
import ./rota { Rota }
import ./staffing { Class, has_skill, is_planned }

pub table Fault   | message: Str {
  not_offered     | "a class isn't one that the hub can offer"
  unqualified     | "someone teaches or builds on a skill that they don't have yet"
  overbooked      | "someone has more hours of class than of work"
  overfilled_days | "someone's classes don't fit in the days on which they can be held"
  over_limit      | "someone studies for more hours than their limit"
  below_minimum   | "classes add to the hours that a week is under its minimum"
}

pub type Calendar { pub readonly classes: List<Class> }
  // Its classes are in the order in which they end.
  claim every at, class in @classes {
    every earlier in 0..at {
      @classes[earlier].first_week + @classes[earlier].course.weeks
        <= class.first_week + class.course.weeks
    }
  }

pub fn Calendar.new(hub: Hub, proposed: [Class]) -> Calendar {
  claim if succeeds { is_permutation(result.classes, proposed) }
  claim if succeeds { keeps_rules(hub, result.classes) }

  classes = proposed.sorted_by(class => (class.end(), class.first_week))
  check(hub, classes)
  Calendar { classes }
}

// Checks this calendar's classes with other trainees. They keep their order, and so their numbers.
pub fn Calendar.with_trainees(self, hub: Hub, take classes: List<Class>) -> Calendar {
  proved require are_same_classes(classes, @classes)
  claim if succeeds {
    result.classes == classes and keeps_rules(hub, result.classes)
  }

  check(hub, classes)
  Calendar { classes }
}

// They have the same courses, dates and teachers, in the same order.
pub spec fn are_same_classes(classes: [Class], others: [Class]) -> Bool {
  classes.size == others.size and every at, class in classes {
    class.course == others[at].course
      and class.first_week == others[at].first_week
      and class.teacher == others[at].teacher
  }
}

pub spec fn keeps_rules(hub: Hub, classes: [Class]) -> Bool {
  every class in classes {
    hub.courses.has(class.course)
      and class.course.teachers.has(class.teacher)
      and has_its_trainees(hub, class)
      and class.first_week + class.course.weeks <= hub.week_count
      and has_its_skills(hub, classes, class)
      and every trainee in class.trainees { is_within_total(hub, classes, trainee) }
      and every week in class.first_week..class.first_week + class.course.weeks {
        leaves_minimum_intact(hub, classes, week)
          and every person in 0..hub.people.size { fits_days(hub, classes, person, week) }
          and every trainee in class.trainees { is_within_weekly(hub, classes, trainee, week) }
      }
  }
}

spec fn is_within_total(hub: Hub, classes: [Class], person: Size) -> Bool {
  hours = classes.sum(class => {
    if class.trainees.has(person) { Int(class.course.weeks) * Int(class.course.hours) } else { 0 }
  })

  person < hub.people.size and if hub.people[person].study.total is some(most) { hours <= most }
}

spec fn is_within_weekly(hub: Hub, classes: [Class], person: Size, week: Int) -> Bool {
  hours = classes.sum(class => {
    is_running = 0 <= week - class.first_week < class.course.weeks
    if is_running and class.trainees.has(person) { Int(class.course.hours) } else { 0 }
  })

  person < hub.people.size and if hub.people[person].study.weekly is some(most) { hours <= most }
}

// A choice of weekdays, from Monday to Friday.
type Weekdays = [Bool; 5]

spec fn can_be_held_on(hub: Hub, class: Class, day: Int) -> Bool {
  every person in class.trainees + [class.teacher] {
    person < hub.people.size and not is_on_leave(hub.people[person], day)
  }
}

spec fn attends(person: Size, class: Class, week: Int) -> Bool {
  0 <= week - class.first_week < class.course.weeks
    and (class.teacher == person or class.trainees.has(person))
}

// The class can be held only within these days.
spec fn is_confined(hub: Hub, class: Class, week: Int, days: Weekdays) -> Bool {
  every weekday in 0..5 {
    days[weekday] or not can_be_held_on(hub, class, 7 * week + weekday)
  }
}

spec fn hours_within(hub: Hub, classes: [Class], person: Size, week: Int, days: Weekdays) -> Int {
  classes.sum(class => {
    is_counted = attends(person, class, week) and is_confined(hub, class, week, days)
    if is_counted { Int(class.course.hours) } else { 0 }
  })
}

// Whichever days are chosen, those hours fit in a fifth of the person's week for each.
spec fn fits_days(hub: Hub, classes: [Class], person: Size, week: Int) -> Bool {
  person < hub.people.size and every days: Weekdays {
    5 * hours_within(hub, classes, person, week, days)
      <= days.count(is_chosen => is_chosen) * hub.people[person].hours
  }
}

// Each has one seat and is an agent, and none of them is the teacher.
spec fn has_its_trainees(hub: Hub, class: Class) -> Bool {
  1 <= class.trainees.size <= class.course.seats and every trainee in class.trainees {
    trainee < hub.people.size
      and hub.people[trainee].is_agent
      and trainee != class.teacher
      and class.trainees.count_of(trainee) == 1
  }
}

spec fn has_its_skills(hub: Hub, classes: [Class], class: Class) -> Bool {
  has_skill(hub, classes, class.teacher, class.course.skill, class.first_week)
    and every trainee in class.trainees {
      every skill in class.course.prerequisites {
        has_skill(hub, classes, trainee, skill, class.first_week)
      }
    }
}

// There's a way to share out the hours that the classes leave which is no further under the
// minimum than any way to share out the week with nobody in class. Nor does it leave any one call
// under its minimum for a class's sake.
spec fn leaves_minimum_intact(hub: Hub, classes: [Class], week: Int) -> Bool {
  any rota: Rota {
    is_no_worse(rota, hub, classes, week) and misses_nobody(rota, hub, classes, week)
  }
}

spec fn is_no_worse(rota: Rota, hub: Hub, classes: [Class], week: Int) -> Bool {
  is_planned(rota, hub, classes, week, :minimum) and every other: Rota {
    if is_class_free(other, rota, hub, week) { rota.unanswered() <= other.unanswered() }
  }
}

// The rota has the same demand and skills as `planned`, and every hour that leave leaves an agent.
spec fn is_class_free(rota: Rota, planned: Rota, hub: Hub, week: Int) -> Bool {
  rota.needs == planned.needs
    and rota.offers.size == hub.people.size
    and planned.offers.size == hub.people.size
    and every at, person in hub.people {
      rota.offers[at].can_take == planned.offers[at].can_take
        and rota.offers[at].hours
          == (if person.is_agent { hours_after_leave(person, week) } else { 0 })
    }
}

// Every call that an agent who's in class could take has all that it needs.
spec fn misses_nobody(rota: Rota, hub: Hub, classes: [Class], week: Int) -> Bool {
  rota.offers.size == hub.people.size and every number, person in hub.people {
    if person.is_agent and staffing.class_hours(classes, number, week) > 0 {
      every call in 0..rota.needs.size {
        not rota.offers[number].can_take[call] or rota.covered[call] == rota.needs[call]
      }
    }
  }
}

// A week that would give every call its minimum with nobody in class still does.
pub proof fn a_met_minimum_stays_met(
  rota: Rota,
  without: Rota,
  hub: Hub,
  classes: [Class],
  week: Int,
) {
  require is_no_worse(rota, hub, classes, week)
  require is_class_free(without, rota, hub, week) and without.unanswered() == 0
  claim every at, call in hub.calls {
    rota.given.sum(row => Int(row[at])) >= call.demand_in(week).minimum
  }
}

// The harm that the minimum is there to prevent: a week in which everyone who's at work and could
// answer a call is in class.
pub proof fn someone_can_answer(hub: Hub, classes: [Class], week: Int, at: Size, agent: Size) {
  require leaves_minimum_intact(hub, classes, week)
  require at < hub.calls.size and hub.calls[at].demand_in(week).minimum > 0
  require agent < hub.people.size and hub.people[agent].is_agent
  require hours_after_leave(hub.people[agent], week) > 0
  require has_skill(hub, classes, agent, hub.calls[at].language, week)
  require has_skill(hub, classes, agent, hub.calls[at].product, week)
  claim any number, person in hub.people {
    person.is_agent
      and staffing.class_hours(classes, number, week) < hours_after_leave(person, week)
      and has_skill(hub, classes, number, hub.calls[at].language, week)
      and has_skill(hub, classes, number, hub.calls[at].product, week)
  }

  prove every rota: Rota {
    if is_no_worse(rota, hub, classes, week)
        and misses_nobody(rota, hub, classes, week)
        and staffing.class_hours(classes, agent, week) > 0 {
      any number in 0..hub.people.size {
        rota.offers[number].hours > 0 and rota.offers[number].can_take[at]
      }
    }
  } by {
    prove any number in 0..hub.people.size { rota.given[number][at] > 0 }
  }
}

// Nor is anyone ever due in class for more hours than they're at work.
pub proof fn nobody_is_overbooked(hub: Hub, classes: [Class], person: Size, week: Int) {
  require keeps_rules(hub, classes) and person < hub.people.size
  claim staffing.class_hours(classes, person, week) <= hours_after_leave(hub.people[person], week)

  if any class in classes {
    class.first_week <= week < class.first_week + class.course.weeks
  } {
    prove leaves_minimum_intact(hub, classes, week)
  }
}

// The harm that the rule on days is there to prevent: that any group of someone's classes needs
// more hours than they work on the days when one of the group can be held.
pub proof fn no_days_are_overfilled(
  hub: Hub,
  classes: [Class],
  group: [Class],
  person: Size,
  week: Int,
  days: Weekdays,
) {
  require keeps_rules(hub, classes) and person < hub.people.size
  require every class in group { attends(person, class, week) }
  require every weekday in 0..5 {
    days[weekday] == any class in group { can_be_held_on(hub, class, 7 * week + weekday) }
  }

  claim 5 * classes.sum(class => if group.has(class) { Int(class.course.hours) } else { 0 })
    <= days.count(is_chosen => is_chosen) * hub.people[person].hours

  prove classes.sum(class => if group.has(class) { Int(class.course.hours) } else { 0 })
    <= hours_within(hub, classes, person, week, days)
}

// Rule 10 of NOTES.md, for anyone and any week.
pub proof fn nobody_studies_too_much(hub: Hub, classes: [Class], person: Size, week: Int) {
  require keeps_rules(hub, classes) and person < hub.people.size
  claim is_within_total(hub, classes, person) and is_within_weekly(hub, classes, person, week)
}

// The harm that a limit of 0 is there to prevent. The hub's file has no course that takes no time.
pub proof fn a_limit_of_0_means_no_training(hub: Hub, classes: [Class], person: Size) {
  require keeps_rules(hub, classes) and person < hub.people.size
  require hub.people[person].study.weekly == some(0) or hub.people[person].study.total == some(0)
  claim every class in classes {
    if class.course.weeks > 0 and class.course.hours > 0 { not class.trainees.has(person) }
  }
}

fn check(hub: Hub, classes: [Class]) {
  claim if succeeds { keeps_rules(hub, classes) }

  if not classes.all(class => is_offered(hub, class)) { fail Fault.not_offered }
  if not classes.all(class => is_qualified(hub, classes, class)) { fail Fault.unqualified }
  if not classes.all(class => keeps_total_limits(hub, classes, class)) { fail Fault.over_limit }
  for week in 0..hub.week_count {
    if not classes.any(class => class.runs_in(week)) { continue }
    if week_fault(hub, classes, week) is some(fault) { fail fault }
  }
}

fn is_offered(hub: Hub, class: Class) -> Bool {
  hub.courses.has(class.course)
    and class.course.teachers.has(class.teacher)
    and class.end() <= hub.week_count
    and 1 <= class.trainees.size <= class.course.seats
    and class.trainees.all(trainee => {
      is_listed_once = class.trainees.count(other => other == trainee) == 1
      hub.people[trainee].is_agent and trainee != class.teacher and is_listed_once
    })
}

// Whether the teacher has the skill, and the trainees its prerequisites, when the class starts.
pub fn is_qualified(hub: Hub, classes: [Class], class: Class) -> Bool {
  claim result == has_its_skills(hub, classes, class)

  staffing.skills_in(hub, classes, class.teacher, class.first_week).has(class.course.skill)
    and class.trainees.all(trainee => {
      skills = staffing.skills_in(hub, classes, trainee, class.first_week)
      class.course.prerequisites.all(skill => skills.has(skill))
    })
}

fn keeps_total_limits(hub: Hub, classes: [Class], class: Class) -> Bool {
  claim result == every trainee in class.trainees { is_within_total(hub, classes, trainee) }

  class.trainees.all(trainee => {
    is_within(staffing.hours_studied(classes, trainee), hub.people[trainee].study.total)
  })
}

fn keeps_weekly_limits(hub: Hub, classes: [Class], class: Class, week: Int) -> Bool {
  claim result == every trainee in class.trainees { is_within_weekly(hub, classes, trainee, week) }

  class.trainees.all(trainee => {
    is_within(staffing.hours_studied_in(classes, trainee, week), hub.people[trainee].study.weekly)
  })
}

// Says why the classes that run in a week can't all run then, or returns none if they can.
pub fn week_fault(hub: Hub, classes: [Class], week: Int) -> Fault? {
  claim if result is none { leaves_minimum_intact(hub, classes, week) }
  claim if result is none {
    every person in 0..hub.people.size { fits_days(hub, classes, person, week) }
  }

  claim if result is none {
    every class in classes {
      not class.runs_in(week)
        or every trainee in class.trainees { is_within_weekly(hub, classes, trainee, week) }
    }
  }

  for person in 0..hub.people.size {
    if staffing.free_hours(hub, classes, person, week) < 0 { return :overbooked }
  }

  if not has_enough_days(hub, classes, week) { return :overfilled_days }
  if classes.any(
    class => class.runs_in(week) and not keeps_weekly_limits(hub, classes, class, week)
  ) {
    return :over_limit
  }

  if not spares_minimum(hub, classes, week) { return :below_minimum }
  none
}

// Whether the week is no further under its minimum than it would be with no class running.
pub fn spares_minimum(hub: Hub, classes: [Class], week: Int) -> Bool {
  claim if result { leaves_minimum_intact(hub, classes, week) }

  rota = staffing.week_rota(hub, classes, week, :minimum)
  if rota.is_complete() {
    prove rota.unanswered() == 0  // No rota could do better, with or without the classes.
    return true
  }

  // This settles most refusals without a second rota.
  if is_anyone_missed(rota, hub, classes, week) { return false }
  without = staffing.week_rota(hub, staffing.finished_by(classes, week), week, :minimum)
  prove is_class_free(without, rota, hub, week)
  prove every other: Rota {
    if is_class_free(other, rota, hub, week) {
      other.needs == without.needs and other.offers == without.offers
    }
  }

  rota.shortfall() <= without.shortfall()
}

// Whether the rota leaves a call short that an agent who's in class could take.
fn is_anyone_missed(rota: Rota, hub: Hub, classes: [Class], week: Int) -> Bool {
  claim if not result and rota.offers.size == hub.people.size {
    misses_nobody(rota, hub, classes, week)
  }

  for number, person in hub.people {
    is_in_class = classes.any(class => class.runs_in(week) and class.involves(number))
    if not person.is_agent or not is_in_class { continue }
    for call, can_take in rota.offers[number].can_take {
      if can_take and rota.missing(call) > 0 { return true }
    }
  }

  false
}

// The days of a week on which none of a class's people is on leave.
fn shared_days(hub: Hub, class: Class, week: Int) -> Weekdays {
  claim are_shared_days(result, hub, class, week)

  people = class.trainees + [class.teacher]
  var days = [false; 5]
  for weekday in 0..working_days {
    days[weekday] = people.all(person => hub.people[person].is_in_on(week * 7 + weekday))
  }

  days
}

spec fn are_shared_days(days: Weekdays, hub: Hub, class: Class, week: Int) -> Bool {
  every weekday in 0..5 {
    days[weekday] == can_be_held_on(hub, class, 7 * week + weekday)
  }
}

// One of a person's classes, in one week.
data Meeting { hours: Hours, days: Weekdays }

fn has_enough_days(hub: Hub, classes: [Class], week: Int) -> Bool {
  claim if result {
    every person in 0..hub.people.size { fits_days(hub, classes, person, week) }
  }

  class_days = classes.map(class => if class.runs_in(week) {
    some(shared_days(hub, class, week))
  } else {
    none
  })

  for number, person in hub.people {
    invariant every earlier in 0..number { fits_days(hub, classes, earlier, week) }

    var meetings = List<Meeting>()
    for at, class in classes {
      invariant every days: Weekdays {
        hours_confined(meetings, days) == hours_within(hub, classes[..at], number, week, days)
      }

      if class_days[at] is some(days) and class.involves(number) {
        prove every chosen: Weekdays {
          are_among(days, chosen) == is_confined(hub, class, week, chosen)
        }

        meetings.push(Meeting { hours: class.course.hours, days })
      }
    }

    if not fit_together(meetings, person.hours) { return false }
  }

  true
}

fn hours_confined(meetings: [Meeting], days: Weekdays) -> Int {
  meetings.sum(held => if are_among(held.days, days) { Int(held.hours) } else { 0 })
}

fn are_among(days: Weekdays, others: Weekdays) -> Bool {
  every weekday in 0..working_days { others[weekday] or not days[weekday] }
}

fn fit_in(meetings: [Meeting], hours: Hours, days: Weekdays) -> Bool {
  working_days * hours_confined(meetings, days) <= days.count(is_chosen => is_chosen) * hours
}

fn fit_together(meetings: [Meeting], hours: Hours) -> Bool {
  claim if result {
    every days: Weekdays { fit_in(meetings, hours, days) }
  }

  prove every days: Weekdays { every_choice.has(days) }
  meetings.is_empty() or every_choice.all(days => fit_in(meetings, hours, days))
}

// Each of the 32 numbers has a binary digit for each weekday.
const every_choice: List<Weekdays> = List.filled_by(32, number => {
  [number % 2 == 1, number / 2 % 2 == 1, number / 4 % 2 == 1, number / 8 % 2 == 1, number / 16 == 1]
})
