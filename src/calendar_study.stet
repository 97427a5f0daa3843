// Nobody studies beyond their weekly or total limit. This is rule 10 of NOTES.md.
part of calendar

spec fn is_within_total(hub: Hub, classes: [Class], person: Size) -> Bool {
  hours = classes.sum(class => {
    if class.trainees.has(person) { Int(class.course.weeks) * Int(class.course.hours) } else { 0 }
  })

  person < hub.people.size and if hub.people[person].study.total is some(most) { hours <= most }
}

spec fn is_within_weekly(hub: Hub, classes: [Class], person: Size, week: Int) -> Bool {
  hours = classes.sum(class => {
    is_running = 0 <= week - class.first_week < class.course.weeks
    if is_running and class.trainees.has(person) { Int(class.course.hours) } else { 0 }
  })

  person < hub.people.size and if hub.people[person].study.weekly is some(most) { hours <= most }
}

// The limits hold for anyone, and in any week.
pub proof fn nobody_studies_too_much(hub: Hub, classes: [Class], person: Size, week: Int) {
  require keeps_rules(hub, classes) and person < hub.people.size
  claim is_within_total(hub, classes, person) and is_within_weekly(hub, classes, person, week)
}

// The harm that a limit of 0 is there to prevent. The hub's file has no course that takes no time.
pub proof fn a_limit_of_0_means_no_training(hub: Hub, classes: [Class], person: Size) {
  require keeps_rules(hub, classes) and person < hub.people.size
  require hub.people[person].study.weekly == some(0) or hub.people[person].study.total == some(0)
  claim every class in classes {
    if class.course.weeks > 0 and class.course.hours > 0 { not class.trainees.has(person) }
  }
}

fn keeps_total_limits(hub: Hub, classes: [Class], class: Class) -> Bool {
  claim result == every trainee in class.trainees { is_within_total(hub, classes, trainee) }

  class.trainees.all(trainee => {
    is_within(staffing.hours_studied(classes, trainee), hub.people[trainee].study.total)
  })
}

fn keeps_weekly_limits(hub: Hub, classes: [Class], class: Class, week: Int) -> Bool {
  claim result == every trainee in class.trainees { is_within_weekly(hub, classes, trainee, week) }

  class.trainees.all(trainee => {
    is_within(staffing.hours_studied_in(classes, trainee, week), hub.people[trainee].study.weekly)
  })
}
