// The rules that every training calendar has to keep. The planner only proposes classes, and
// nothing is printed about them until they've become a Calendar here. The rules on days, on
// the minimum and on study each have a part, with their spec, then their lemmas, then their check.
part calendar_days, calendar_minimum, calendar_study

import ./hub { Hours, Hub, hours_after_leave, is_on_leave, is_within, working_days }
import ./rota { Rota }
import ./staffing { Class, has_skill, is_planned }

pub table Fault   | message: Str {
  not_offered     | "a class isn't one that the hub can offer"
  unqualified     | "someone teaches or builds on a skill that they don't have yet"
  overbooked      | "someone has more hours of class than of work"
  overfilled_days | "someone's classes don't fit in the days on which they can be held"
  over_limit      | "someone studies for more hours than their limit"
  below_minimum   | "classes add to the hours that a week is under its minimum"
}

pub type Calendar { pub readonly classes: List<Class> }
  // Its classes are in the order in which they end.
  claim every at, class in @classes {
    every earlier in 0..at {
      @classes[earlier].first_week + @classes[earlier].course.weeks
        <= class.first_week + class.course.weeks
    }
  }

pub fn Calendar.new(hub: Hub, proposed: [Class]) -> Calendar {
  claim if succeeds { is_permutation(result.classes, proposed) }
  claim if succeeds { keeps_rules(hub, result.classes) }

  classes = proposed.sorted_by(class => (class.end(), class.first_week))
  check(hub, classes)
  Calendar { classes }
}

// Checks this calendar's classes with other trainees. They keep their order, and so their numbers.
pub fn Calendar.with_trainees(self, hub: Hub, take classes: List<Class>) -> Calendar {
  proved require are_same_classes(classes, @classes)
  claim if succeeds {
    result.classes == classes and keeps_rules(hub, result.classes)
  }

  check(hub, classes)
  Calendar { classes }
}

// They have the same courses, dates and teachers, in the same order.
pub spec fn are_same_classes(classes: [Class], others: [Class]) -> Bool {
  classes.size == others.size and every at, class in classes {
    class.course == others[at].course
      and class.first_week == others[at].first_week
      and class.teacher == others[at].teacher
  }
}

pub spec fn keeps_rules(hub: Hub, classes: [Class]) -> Bool {
  every class in classes {
    hub.courses.has(class.course)
      and class.course.teachers.has(class.teacher)
      and has_its_trainees(hub, class)
      and class.first_week + class.course.weeks <= hub.week_count
      and has_its_skills(hub, classes, class)
      and every trainee in class.trainees { is_within_total(hub, classes, trainee) }
      and every week in class.first_week..class.first_week + class.course.weeks {
        leaves_minimum_intact(hub, classes, week)
          and every person in 0..hub.people.size { fits_days(hub, classes, person, week) }
          and every trainee in class.trainees { is_within_weekly(hub, classes, trainee, week) }
      }
  }
}

fn check(hub: Hub, classes: [Class]) {
  claim if succeeds { keeps_rules(hub, classes) }

  if not classes.all(class => is_offered(hub, class)) { fail Fault.not_offered }
  if not classes.all(class => is_qualified(hub, classes, class)) { fail Fault.unqualified }
  if not classes.all(class => keeps_total_limits(hub, classes, class)) { fail Fault.over_limit }
  for week in 0..hub.week_count {
    if not classes.any(class => class.runs_in(week)) { continue }
    if week_fault(hub, classes, week) is some(fault) { fail fault }
  }
}

// Says why the classes that run in a week can't all run then, or returns none if they can.
pub fn week_fault(hub: Hub, classes: [Class], week: Int) -> Fault? {
  claim if result is none { leaves_minimum_intact(hub, classes, week) }
  claim if result is none {
    every person in 0..hub.people.size { fits_days(hub, classes, person, week) }
  }

  claim if result is none {
    every class in classes {
      not class.runs_in(week)
        or every trainee in class.trainees { is_within_weekly(hub, classes, trainee, week) }
    }
  }

  for person in 0..hub.people.size {
    if staffing.free_hours(hub, classes, person, week) < 0 { return :overbooked }
  }

  if not has_enough_days(hub, classes, week) { return :overfilled_days }
  if classes.any(
    class => class.runs_in(week) and not keeps_weekly_limits(hub, classes, class, week)
  ) {
    return :over_limit
  }

  if not spares_minimum(hub, classes, week) { return :below_minimum }
  none
}

// Each has one seat and is an agent, and none of them is the teacher.
spec fn has_its_trainees(hub: Hub, class: Class) -> Bool {
  1 <= class.trainees.size <= class.course.seats and every trainee in class.trainees {
    trainee < hub.people.size
      and hub.people[trainee].is_agent
      and trainee != class.teacher
      and class.trainees.count_of(trainee) == 1
  }
}

fn is_offered(hub: Hub, class: Class) -> Bool {
  hub.courses.has(class.course)
    and class.course.teachers.has(class.teacher)
    and class.end() <= hub.week_count
    and 1 <= class.trainees.size <= class.course.seats
    and class.trainees.all(trainee => {
      is_listed_once = class.trainees.count(other => other == trainee) == 1
      hub.people[trainee].is_agent and trainee != class.teacher and is_listed_once
    })
}

spec fn has_its_skills(hub: Hub, classes: [Class], class: Class) -> Bool {
  has_skill(hub, classes, class.teacher, class.course.skill, class.first_week)
    and every trainee in class.trainees {
      every skill in class.course.prerequisites {
        has_skill(hub, classes, trainee, skill, class.first_week)
      }
    }
}

// Whether the teacher has the skill, and the trainees its prerequisites, when the class starts.
pub fn is_qualified(hub: Hub, classes: [Class], class: Class) -> Bool {
  claim result == has_its_skills(hub, classes, class)

  staffing.skills_in(hub, classes, class.teacher, class.first_week).has(class.course.skill)
    and class.trainees.all(trainee => {
      skills = staffing.skills_in(hub, classes, trainee, class.first_week)
      class.course.prerequisites.all(skill => skills.has(skill))
    })
}
