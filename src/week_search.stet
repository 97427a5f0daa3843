// Finds the next training for the plan's own weeks: the route that saves the most hours under the
// minimum for each hour in class. That depends on its dates, so each route is bounded, then
// measured on the best dates that it could hope for, and only ranked once it's booked. search.stet
// has the parts that ordinary_search.stet uses too.
import parallel
import ./booking { Booking }
import ./drafts { Drafts }
import ./hub { Hub }
import ./new_teachers { NewTeachers }
import ./routes { Route, Routes, Step }
import ./search { Choice, max_ties }
import ./short_weeks { Opening, ShortWeeks }
import ./staffing { Class }

// A route's rank is just its worth, since a booking's savings already allow for everyone's leave. A
// move to an earlier class of the same course adds no hours, so its worth is infinite.
fn worth(saved: Int, hours: Int) -> F64 {
  if saved == 0 { 0.0 } else { F64(saved) / F64(hours) }
}

// `hours` are those that the route adds in class, and `openings` are on its soonest dates.
data Candidate { route: Route, hours: Int, openings: List<Opening>, most_worth: F64 }

type WeekSearch {
  hub: read Hub,
  classes: [Class],
  weeks: read ShortWeeks,
  routes: read Routes,
  drafts: Drafts,
  choice: Choice<F64> = Choice(0.0),
}

// Returns none if no route has dates on which it saves an hour.
pub fn best_booking(hub: Hub, classes: [Class]) -> Booking? {
  weeks = ShortWeeks(hub, classes)
  if weeks.calls().is_empty() { return none }
  routes = Routes(hub, classes, has_moves: true)
  var run = WeekSearch {
    hub,
    classes,
    weeks,
    routes,
    drafts: Drafts(hub, classes, weeks.met_weeks),
  }

  run.book_in_batches(run.candidates())
  run.try_new_teachers()
  run.choice.best
}

// Every route that might save hours. A detour ranks like any other, and one that ends sooner can be
// worth more.
fn WeekSearch.candidates(self) -> List<Candidate> {
  calls = @weeks.calls()
  search.gather(@hub, agent => {
    var ways = Set<Route>()
    for call in calls {
      ways.extend(@routes.to_call(@hub, agent, @hub.calls[call]))
      ways.extend(@routes.detours_to_call(@hub, agent, @hub.calls[call]))
    }

    ways.filter_map(route => @candidate(route))
  })
}

// Returns none if the route can't save an hour.
fn WeekSearch.candidate(self, route: Route, untaught: Step? = none) -> Candidate? {
  openings = try @weeks.soonest_openings(@hub, route, untaught)
  most = @weeks.most_saved_by(openings)
  if most == 0 { return none }
  hours = route.new_hours(@hub, @classes)
  Candidate { route, hours, openings, most_worth: worth(most, hours) }
}

// A tie isn't known until it's booked, so only those with dates count. A batch is measured on
// several cores and offered whole, so the last one may take the ties past their limit.
fn WeekSearch.book_in_batches(edit self, take queue: List<Candidate>) {
  queue.sort_by(candidate => -candidate.most_worth)
  for batch in queue.chunks(max_ties) {
    if not @choice.is_open_to(batch[0].most_worth) { break }
    tried = @try_out(batch)
    for (booked, its_worth) in take tried { @choice.offer(booked, its_worth) }
  }
}

// Books routes and says what each is worth. It gives up on those that can't match the best so far.
fn WeekSearch.try_out(edit self, batch: [Candidate]) -> List<(Booking, F64)> {
  least = @choice.rank
  hopeful =
    batch.filter(candidate => @drafts.has_time(candidate.route.steps[0], 0, @hub.week_count))
  latest_ends = parallel.map(hopeful, candidate => {
    at_best = @weeks.saved_by(candidate.openings)
    if at_best == 0 or worth(at_best, candidate.hours) < least { return none }
    @weeks.latest_ends(
      @hub,
      candidate.route,
      none,
      saved => saved > 0 and worth(saved, candidate.hours) >= least,
    )
  })

  var bookings = List<(Booking, Int)>()
  for at, candidate in hopeful {
    ends = latest_ends[at] else continue
    if @drafts.book(candidate.route, ends) is some(booked) {
      bookings.push((booked, candidate.hours))
    }
  }

  parallel.map(
    bookings,
    ((booked, hours)) => (copy booked, worth(@weeks.saved_with(@hub, booked.classes), hours)),
  )
}

// A new teacher's own training was among the candidates, so the rest of a route has to be worth
// more than the best. That sets the latest end for the step that they'd teach.
fn WeekSearch.try_new_teachers(edit self) {
  var queue = search.untaught_candidates(@hub, @routes, @weeks.calls(), untaught => {
    @candidate(untaught.without_teacher(@hub), untaught.step)
  })

  queue.sort_by(((_, at_best)) => -at_best.most_worth)
  var teachers = NewTeachers(@hub, @routes)
  for (untaught, at_best) in queue {
    least = @choice.rank
    if at_best.most_worth <= least { break }
    if not @drafts.has_time(untaught.step, 0, @hub.week_count) { continue }
    ends = @weeks.latest_ends(
      @hub,
      at_best.route,
      untaught.step,
      saved => worth(saved, at_best.hours) > least,
    )
    taught = teachers.supply(edit @drafts, untaught, ends[untaught.prerequisites.steps.size])
    @book_in_batches(taught.filter_map(route => @candidate(route)))
  }
}
