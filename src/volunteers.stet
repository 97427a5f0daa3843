// Gives a finished plan's empty seats to agents who want what its classes teach.
import ./booking
import ./calendar { Calendar }
import ./hub { Hub }
import ./short_weeks { ShortWeeks }
import ./staffing { Class }

// Volunteers keep every rule that other trainees do, the minimum included. In each class they come
// after the planner's trainees, in the file's order.
pub fn fill_seats(hub: Hub, plan: Calendar) -> Calendar {
  claim calendar.keeps_rules(hub, result.classes)

  // These stay met, since a volunteer only adds skills, and takes no hour that the minimum needs.
  met_weeks = ShortWeeks(hub, plan.classes).met_weeks
  var classes = copy plan.classes
  for at in 0..classes.size {
    for agent in 0..hub.people.size {
      if unmet_wishes(hub, classes, agent).has(classes[at].course.skill) {
        _ = booking.take_seats(hub, edit classes, at, [agent], met_weeks)
      }
    }
  }

  plan.with_trainees(hub, classes) catch fault {
    panic("a volunteer broke a rule: {fault.message}")
  }
}

// The skills that an agent wants, lacks and has no seat for, in the order of their wishes.
pub fn unmet_wishes(hub: Hub, classes: [Class], agent: Size) -> List<Size> {
  hub.people[agent].wants.filter(skill => not staffing.final_skills(hub, classes, agent).has(skill))
}
