// Everyone's classes fit in the days on which they can be held. This is in rule 4 of NOTES.md.
part of calendar

// A choice of weekdays, from Monday to Friday.
type Weekdays = [Bool; 5]

spec fn can_be_held_on(hub: Hub, class: Class, day: Int) -> Bool {
  every person in class.trainees + [class.teacher] {
    person < hub.people.size and not is_on_leave(hub.people[person], day)
  }
}

spec fn attends(person: Size, class: Class, week: Int) -> Bool {
  0 <= week - class.first_week < class.course.weeks
    and (class.teacher == person or class.trainees.has(person))
}

// The class can be held only within these days.
spec fn is_confined(hub: Hub, class: Class, week: Int, days: Weekdays) -> Bool {
  every weekday in 0..5 {
    days[weekday] or not can_be_held_on(hub, class, 7 * week + weekday)
  }
}

spec fn hours_within(hub: Hub, classes: [Class], person: Size, week: Int, days: Weekdays) -> Int {
  classes.sum(class => {
    is_counted = attends(person, class, week) and is_confined(hub, class, week, days)
    if is_counted { Int(class.course.hours) } else { 0 }
  })
}

// Whichever days are chosen, those hours fit in a fifth of the person's week for each.
spec fn fits_days(hub: Hub, classes: [Class], person: Size, week: Int) -> Bool {
  person < hub.people.size and every days: Weekdays {
    5 * hours_within(hub, classes, person, week, days)
      <= days.count(is_chosen => is_chosen) * hub.people[person].hours
  }
}

// The harm that the rule on days is there to prevent: that any group of someone's classes needs
// more hours than they work on the days when one of the group can be held.
pub proof fn no_days_are_overfilled(
  hub: Hub,
  classes: [Class],
  group: [Class],
  person: Size,
  week: Int,
  days: Weekdays,
) {
  require keeps_rules(hub, classes) and person < hub.people.size
  require every class in group { attends(person, class, week) }
  require every weekday in 0..5 {
    days[weekday] == any class in group { can_be_held_on(hub, class, 7 * week + weekday) }
  }

  claim 5 * classes.sum(class => if group.has(class) { Int(class.course.hours) } else { 0 })
    <= days.count(is_chosen => is_chosen) * hub.people[person].hours

  prove classes.sum(class => if group.has(class) { Int(class.course.hours) } else { 0 })
    <= hours_within(hub, classes, person, week, days)
}

// The days of a week on which none of a class's people is on leave.
fn shared_days(hub: Hub, class: Class, week: Int) -> Weekdays {
  claim are_shared_days(result, hub, class, week)

  people = class.trainees + [class.teacher]
  var days = [false; 5]
  for weekday in 0..working_days {
    days[weekday] = people.all(person => hub.people[person].is_in_on(week * 7 + weekday))
  }

  days
}

spec fn are_shared_days(days: Weekdays, hub: Hub, class: Class, week: Int) -> Bool {
  every weekday in 0..5 {
    days[weekday] == can_be_held_on(hub, class, 7 * week + weekday)
  }
}

// One of a person's classes, in one week.
data Meeting { hours: Hours, days: Weekdays }

fn has_enough_days(hub: Hub, classes: [Class], week: Int) -> Bool {
  claim if result {
    every person in 0..hub.people.size { fits_days(hub, classes, person, week) }
  }

  class_days = classes.map(class => if class.runs_in(week) {
    some(shared_days(hub, class, week))
  } else {
    none
  })

  for number, person in hub.people {
    invariant every earlier in 0..number { fits_days(hub, classes, earlier, week) }

    var meetings = List<Meeting>()
    for at, class in classes {
      invariant every days: Weekdays {
        hours_confined(meetings, days) == hours_within(hub, classes[..at], number, week, days)
      }

      if class_days[at] is some(days) and class.involves(number) {
        prove every chosen: Weekdays {
          are_among(days, chosen) == is_confined(hub, class, week, chosen)
        }

        meetings.push(Meeting { hours: class.course.hours, days })
      }
    }

    if not fit_together(meetings, person.hours) { return false }
  }

  true
}

fn hours_confined(meetings: [Meeting], days: Weekdays) -> Int {
  meetings.sum(held => if are_among(held.days, days) { Int(held.hours) } else { 0 })
}

fn are_among(days: Weekdays, others: Weekdays) -> Bool {
  every weekday in 0..working_days { others[weekday] or not days[weekday] }
}

fn fit_in(meetings: [Meeting], hours: Hours, days: Weekdays) -> Bool {
  working_days * hours_confined(meetings, days) <= days.count(is_chosen => is_chosen) * hours
}

fn fit_together(meetings: [Meeting], hours: Hours) -> Bool {
  claim if result {
    every days: Weekdays { fit_in(meetings, hours, days) }
  }

  prove every days: Weekdays { every_choice.has(days) }
  meetings.is_empty() or every_choice.all(days => fit_in(meetings, hours, days))
}

// Each of the 32 numbers has a binary digit for each weekday.
const every_choice: List<Weekdays> = List.filled_by(32, number => {
  [number % 2 == 1, number / 2 % 2 == 1, number / 4 % 2 == 1, number / 8 % 2 == 1, number / 16 == 1]
})
