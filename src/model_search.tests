// A slow search for more training, which tries every date against the model. Like the model, it
// shares the program's record types and none of its functions.
import ./fixtures
import ./hub { Hub }
import ./model
import ./routes { Step }
import ./staffing { Class }

// Each course that would teach an agent something that they don't have after these classes.
pub fn new_steps(hub: Hub, classes: [Class]) -> List<Step> {
  var steps = List<Step>()
  for trainee in 0..hub.people.size {
    for number, taught in hub.courses {
      is_new = not model.knows(hub, classes, trainee, taught.skill, hub.week_count)
      if is_new and hub.people[trainee].is_agent { steps.push(Step { trainee, course: number }) }
    }
  }

  steps
}

// The first step trains the second's teacher, or gives its trainee a prerequisite or half a call.
pub fn paves_the_way(hub: Hub, first: Step, second: Step) -> Bool {
  (skill, next) = (hub.courses[first.course].skill, hub.courses[second.course])
  if first.trainee != second.trainee {
    return skill == next.skill and next.teachers.has(first.trainee)
  }

  next.prerequisites.has(skill)
    or hub.calls.any(kind => [kind.language, kind.product].sorted() == [skill, next.skill].sorted())
}

// Each calendar that the model allows with a step in a class that starts in this week. Free seats
// come before new classes.
pub fn ways_to_book(hub: Hub, classes: [Class], step: Step, first_week: Size) -> List<List<Class>> {
  taught = hub.courses[step.course]
  var ways = List<List<Class>>()
  for at, class in classes {
    if class.course != taught or class.first_week != first_week { continue }
    var joined = copy classes
    joined[at].trainees.push(step.trainee)
    ways.push(joined)
  }

  for teacher in taught.teachers {
    ways.push(classes + [fixtures.class_of(taught, first_week, teacher, [step.trainee])])
  }

  ways.filter(way => model.is_allowed(hub, way))
}

// The calendar with a step on its earliest dates from a week on. It replaces any seat for the same
// skill, and has to end before that would.
pub fn with_step(hub: Hub, booked: [Class], step: Step, from: Size = 0) -> List<Class>? {
  taught = hub.courses[step.course]
  var classes = copy booked
  for edit class in classes {
    if class.course.skill == taught.skill { class.trainees.retain(other => other != step.trainee) }
  }

  classes.retain(class => not class.trainees.is_empty())
  for first_week in from..=hub.week_count - taught.weeks {
    if model.knows(hub, booked, step.trainee, taught.skill, first_week + taught.weeks) { break }
    if ways_to_book(hub, classes, step, first_week).first() is some(way) { return way }
  }

  none
}

// The hours of each course that a trainee has in the second calendar and not in the first.
pub fn hours_added(before: [Class], after: [Class]) -> Int {
  after.sum(class => {
    added = class.trainees.count(trainee => {
      not before.any(other => other.course == class.course and other.trainees.has(trainee))
    })

    added * class.course.weeks * class.course.hours
  })
}
