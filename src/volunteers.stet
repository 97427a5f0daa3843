// Gives a finished plan's empty seats to agents who want what its classes teach.
import ./booking
import ./calendar { Calendar }
import ./hub { Hub }
import ./short_weeks { ShortWeeks }
import ./staffing { Class, has_final_skill }

// Rule 12 of NOTES.md.
pub spec fn only_adds_volunteers(hub: Hub, classes: [Class], planned: [Class]) -> Bool {
  calendar.are_same_classes(classes, planned) and every at, class in classes {
    class.trainees.starts_with(planned[at].trainees)
      and every seat in planned[at].trainees.size..class.trainees.size {
        is_volunteer(hub, classes, at, class.trainees[seat])
      }
  }
}

// The agent wants what the class teaches, lacks it, and is in no other class for it.
spec fn is_volunteer(hub: Hub, classes: [Class], at: Int, agent: Size) -> Bool {
  class = classes.get(at) else return false
  agent < hub.people.size
    and hub.people[agent].wants.has(class.course.skill)
    and not hub.people[agent].skills.has(class.course.skill)
    and every number, other in classes {
      number == at or other.course.skill != class.course.skill or not other.trainees.has(agent)
    }
}

// Volunteers keep every rule that other trainees do, the minimum included. In each class they come
// after the planner's trainees, in the file's order.
pub fn fill_seats(hub: Hub, plan: Calendar) -> Calendar {
  claim calendar.keeps_rules(hub, result.classes)
  claim only_adds_volunteers(hub, result.classes, plan.classes)

  // With no wishes, rule 12 leaves the calendar as it is.
  claim if every person in hub.people { person.wants.is_empty() } { result.classes == plan.classes }

  // These stay met, since a volunteer only adds skills, and takes no hour that the minimum needs.
  met_weeks = ShortWeeks(hub, plan.classes).met_weeks
  var classes = copy plan.classes
  for at in 0..classes.size {
    for agent in 0..hub.people.size {
      invariant only_adds_volunteers(hub, classes, plan.classes)

      if unmet_wishes(hub, classes, agent).has(classes[at].course.skill) {
        _ = booking.take_seats(hub, edit classes, at, [agent], met_weeks)
      }
    }
  }

  plan.with_trainees(hub, classes) catch fault {
    panic("a volunteer broke a rule: {fault.message}")
  }
}

// The harm that rule 12 is there to prevent: that anyone gets a skill later than they were planned
// to, or that someone who asked for nothing has their weeks changed.
pub proof fn nobody_loses_out(
  hub: Hub,
  classes: [Class],
  planned: [Class],
  person: Size,
  week: Int,
) {
  require only_adds_volunteers(hub, classes, planned) and person < hub.people.size
  claim every skill: Size {
    if staffing.has_skill(hub, planned, person, skill, week) {
      staffing.has_skill(hub, classes, person, skill, week)
    }
  }

  claim if hub.people[person].wants.is_empty() {
    staffing.class_hours(classes, person, week) == staffing.class_hours(planned, person, week)
  }
}

// The skills that an agent wants, lacks and has no seat for, in the order of their wishes.
pub fn unmet_wishes(hub: Hub, classes: [Class], agent: Size) -> List<Size> {
  claim every skill: Size {
    result.has(skill)
      == (hub.people[agent].wants.has(skill) and not has_final_skill(hub, classes, agent, skill))
  }

  hub.people[agent].wants.filter(skill => not staffing.final_skills(hub, classes, agent).has(skill))
}
