// What a plan would be like without one of its seats.
import parallel
import ./absences { Outlook }
import ./calendar { Calendar }
import ./hub { Hub }
import ./short_weeks
import ./staffing { Class }

// `class` is a position in a list of classes.
pub data Seat { class: Size, trainee: Size }

// A seat that an ordinary week doesn't need, and the hours under the minimum that it saves.
pub data Extra { seat: Seat, hours_saved: Int }

// A class that this empties goes too.
pub fn without(classes: [Class], seat: Seat) -> List<Class> {
  var fewer = copy classes
  fewer[seat.class].trainees.retain(trainee => trainee != seat.trainee)
  fewer.retain(class => not class.trainees.is_empty())
  fewer
}

// Also takes out the seats that then lack a prerequisite or a qualified teacher. One pass is
// enough, as a calendar lists each class after those that it builds on.
fn without_dependents(hub: Hub, plan: Calendar, seat: Seat) -> List<Class> {
  var kept = List<Class>()
  for class in without(plan.classes, seat) {
    trainees = class.trainees.filter(trainee => {
      calendar.is_qualified(hub, kept, Class { ..class, trainees: [trainee] })
    })

    if not trainees.is_empty() { kept.push(Class { ..class, trainees }) }
  }

  kept
}

// The seats that only the plan's own weeks need, in the calendar's order.
pub fn extras(hub: Hub, plan: Calendar) -> List<Extra> {
  var all = List<Seat>()
  for at, class in plan.classes {
    for trainee in class.trainees.sorted() { all.push(Seat { class: at, trainee }) }
  }

  risk = Outlook(hub, plan.classes).risk()
  under = short_weeks.hours_under(hub, plan.classes).sum()
  found = parallel.map(all, seat => {
    fewer = without_dependents(hub, plan, seat)
    hours_saved = short_weeks.hours_under(hub, fewer).sum() - under
    is_extra = hours_saved > 0 and Outlook(hub, fewer).risk() == risk
    if is_extra { some(Extra { seat, hours_saved }) } else { none }
  })

  found.filter_map(extra => extra)
}
