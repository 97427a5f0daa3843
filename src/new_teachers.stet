// Finds whom it would help to train as a teacher. If a course lists everyone, there are far too
// many ways to pair each with each trainee, so a pair is only made if it brings a class forward.
import ./drafts { Drafts }
import ./hub { Hub }
import ./routes { Route, Routes, Step, UntaughtRoute }

// Each answer is worked out when it's first needed, so every call has to be for the same calendar.
pub type NewTeachers {
  hub: read Hub,
  routes: read Routes,
  to_teach: Map<Size, List<Route>>,       // by course
  taught: Map<(Step, Int), List<Route>>,  // by step and latest end
}

pub fn NewTeachers.new(hub: Hub, routes: Routes) -> NewTeachers {
  NewTeachers { hub, routes, to_teach: Map(), taught: Map() }
}

// The whole route for each new teacher with whom the untaught step ends by `latest_end`, and
// sooner than its trainee could have the skill without them.
pub fn NewTeachers.supply(
  edit self,
  edit drafts: Drafts,
  untaught: UntaughtRoute,
  latest_end: Int,
) -> List<Route> {
  if not drafts.has_time(untaught.step, 0, latest_end) { return [] }
  if @is_stuck_anyway(edit drafts, untaught) { return [] }
  end = @end_to_beat(edit drafts, untaught, latest_end + 1) - 1
  if not @taught.has((untaught.step, end)) {
    @taught[(untaught.step, end)] = @taught_by(edit drafts, untaught.step, end)
  }

  routes.joined(@hub, @taught[(untaught.step, end)], [untaught.rest])
}

// Whether the prerequisites or the rest have no dates, and not for want of a teacher whom the
// route could supply. A new teacher learns the prerequisites too, and so may teach those.
fn NewTeachers.is_stuck_anyway(self, edit drafts: Drafts, untaught: UntaughtRoute) -> Bool {
  before = untaught.prerequisites
  if drafts.end_of(before) is none and drafts.untaught_step(before) is none { return true }
  step = drafts.untaught_step(untaught.rest) else return drafts.end_of(untaught.rest) is none
  @hub.courses[step.course].skill != @hub.courses[untaught.step.course].skill
}

// When the trainee could have the skill anyway, for no more hours in class, if that's before
// `most`. A way doesn't count if it leaves no teacher for the rest of the route.
fn NewTeachers.end_to_beat(self, edit drafts: Drafts, untaught: UntaughtRoute, most: Int) -> Int {
  course = @hub.courses[untaught.step.course]
  hours = untaught.prerequisites.hours(@hub) + course.total_hours()
  var soonest = most
  for route in @routes.to_skill(@hub, untaught.step.trainee, course.skill) {
    if route.steps.is_empty() or route.hours(@hub) > hours { continue }
    end = drafts.end_of(route, soonest - 1) else continue
    if drafts.untaught_step(route.followed_by(@hub, untaught.rest)) is none { soonest = end }
  }

  soonest
}

// The routes that train a teacher and then have the step over by `end`. Booking is slow, so it
// comes after asking whether both would have the hours.
fn NewTeachers.taught_by(edit self, edit drafts: Drafts, step: Step, end: Int) -> List<Route> {
  if not drafts.has_time(step, 0, end) { return [] }
  ways = @to_teach.get_or_insert_by(step.course, () => @routes.to_teach(@hub, step.course))
  var found = List<Route>()
  for to_teach in ways {
    last = to_teach.steps.last() else panic("a new teacher has a course to take")
    if last.trainee == step.trainee { continue }
    both = [step, Step { ..step, trainee: last.trainee }]
    if not both.all(one => drafts.has_time(one, @hub.courses[last.course].weeks, end)) { continue }
    ready = drafts.end_of(to_teach, end - @hub.courses[step.course].weeks) else continue
    if not both.all(one => drafts.has_time(one, ready, end)) { continue }
    route = @routes.through(@hub, step.trainee, step.course, to_teach) else continue
    if drafts.end_of(route, end) is not none { found.push(route) }
  }

  found
}
