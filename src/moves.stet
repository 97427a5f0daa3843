// A move is a step that teaches a skill which its trainee has a seat for already, but sooner.
//
// The old seat is given up before any of the route is booked, since that frees hours. But later
// classes may count on the skill, and without it they'd break the rules, and so rule out dates for
// the route's earlier steps. So until the route is booked, a placeholder gives the skill when the
// old seat would have. It's a class of no weeks, which takes nobody's hours. No real course is so
// short.
import ./hub { Course, Hub }
import ./routes { Step }
import ./seats { Seat }
import ./staffing { Class }

// The seat that a step would replace, or none if it isn't a move.
pub fn slower_seat(hub: Hub, classes: [Class], step: Step) -> Seat? {
  class = try classes.find_where(class => {
    class.course.skill == hub.courses[step.course].skill and class.trainees.has(step.trainee)
  })

  Seat { class, trainee: step.trainee }
}

// Swaps the seat that a step replaces, if any, for a placeholder.
pub fn give_up_seat(hub: Hub, edit classes: List<Class>, step: Step) {
  seat = slower_seat(hub, classes, step) else return
  placeholder = placeholder_for(classes[seat.class], step.trainee)
  classes = seats.without(classes, seat)
  classes.push(placeholder)
}

fn placeholder_for(slower: Class, trainee: Size) -> Class {
  Class {
    course: Course { ..slower.course, weeks: 0 },
    first_week: slower.end(),
    teacher: slower.teacher,
    trainees: [trainee],
  }
}

// Once a whole route is booked, its own classes give each skill sooner than the placeholders do.
pub fn without_placeholders(classes: [Class]) -> List<Class> {
  classes.filter(class => class.course.weeks > 0)
}
