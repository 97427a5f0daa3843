// Finds the next training for the plan's own weeks: the route that saves the most hours under the
// minimum for each hour in class. What a route saves depends on its dates, so each is bounded, then
// measured on the best dates that it could hope for, and only then booked.
import parallel
import ./booking { Booking, max_ties }
import ./drafts { Drafts }
import ./hub { Hub }
import ./new_teachers { NewTeachers }
import ./routes { Route, Routes, Step, UntaughtRoute }
import ./short_weeks { Opening, ShortWeeks }
import ./staffing { Class }

// `hours` are those that the route adds in class, and `openings` are on its soonest dates.
data Candidate { route: Route, hours: Int, openings: List<Opening>, most_worth: F64 }

// A move to an earlier class of the same course adds no hours, so its worth is infinite.
fn worth(saved: Int, hours: Int) -> F64 {
  if saved == 0 { 0.0 } else { F64(saved) / F64(hours) }
}

// Of the routes that are worth most, this takes the one that ends first, with the fewest classes.
pub fn best_booking(hub: Hub, classes: [Class]) -> Booking? {
  weeks = ShortWeeks(hub, classes)
  if weeks.calls().is_empty() { return none }
  routes = Routes(hub, classes, has_moves: true)
  var choice = Choice { drafts: Drafts(hub, classes, weeks.met_weeks) }
  choice.consider(hub, weeks, candidates(hub, classes, weeks, routes))

  // A new teacher's own training was among those, so the rest has to be worth more than the best.
  var teachers = NewTeachers(hub, routes)
  for (untaught, at_best) in untaught_candidates(hub, classes, weeks, routes) {
    least = choice.worth
    if at_best.most_worth <= least { break }
    if not choice.drafts.has_time(untaught.step, 0, hub.week_count) { continue }
    ends = weeks.latest_ends(
      hub,
      at_best.route,
      untaught.step,
      saved => worth(saved, at_best.hours) > least,
    )
    taught = teachers.supply(edit choice.drafts, untaught, ends[untaught.prerequisites.steps.size])
    choice.consider(
      hub,
      weeks,
      taught.filter_map(route => candidate_for(hub, classes, weeks, route)),
    )
  }

  choice.best
}

// The best booking so far, and its worth.
type Choice { drafts: Drafts, best: Booking? = none, worth: F64 = 0.0, ties: Int = 0 }

fn Choice.consider(edit self, hub: Hub, weeks: ShortWeeks, take queue: List<Candidate>) {
  queue.sort_by(candidate => -candidate.most_worth)
  for batch in queue.chunks(max_ties) {
    is_worth_a_look =
      batch[0].most_worth > @worth or (batch[0].most_worth == @worth and @ties < max_ties)
    if not is_worth_a_look { break }
    for (booked, its_worth) in try_out(hub, weeks, edit @drafts, batch, @worth) {
      if its_worth > @worth {
        (@best, @worth, @ties) = (booked, its_worth, 0)
      } else if its_worth == @worth and @best is some(other) {
        @ties += 1
        if booked.is_sooner_than(other) { @best = booked }
      }
    }
  }
}

// Books routes and says what each is worth. It gives up on those that can't be worth `least`.
fn try_out(
  hub: Hub,
  weeks: ShortWeeks,
  edit drafts: Drafts,
  batch: [Candidate],
  least: F64,
) -> List<(Booking, F64)> {
  hopeful = batch.filter(candidate => drafts.has_time(candidate.route.steps[0], 0, hub.week_count))
  latest_ends = parallel.map(hopeful, candidate => {
    at_best = weeks.saved_by(candidate.openings)
    if at_best == 0 or worth(at_best, candidate.hours) < least { return none }
    weeks.latest_ends(
      hub,
      candidate.route,
      none,
      saved => saved > 0 and worth(saved, candidate.hours) >= least,
    )
  })

  var bookings = List<(Booking, Int)>()
  for at, candidate in hopeful {
    ends = latest_ends[at] else continue
    if drafts.book(candidate.route, ends) is some(booked) {
      bookings.push((booked, candidate.hours))
    }
  }

  parallel.map(
    bookings,
    ((booked, hours)) => (copy booked, worth(weeks.saved_with(hub, booked.classes), hours)),
  )
}

// Every route that might save hours. Detours compete with the rest, since one that ends sooner can
// be worth more.
fn candidates(hub: Hub, classes: [Class], weeks: ShortWeeks, routes: Routes) -> List<Candidate> {
  short_calls = weeks.calls()
  by_agent = parallel.filled_by(hub.people.size, agent => {
    var ways = Set<Route>()
    for call in short_calls {
      ways.extend(routes.to_call(hub, agent, hub.calls[call]))
      ways.extend(routes.detours_to_call(hub, agent, hub.calls[call]))
    }

    ways.filter_map(route => candidate_for(hub, classes, weeks, route))
  })

  var found = List<Candidate>()
  for of_agent in take by_agent { found.append(of_agent) }
  found
}

// Every untaught route that might save hours, and the best first.
fn untaught_candidates(
  hub: Hub,
  classes: [Class],
  weeks: ShortWeeks,
  routes: Routes,
) -> List<(UntaughtRoute, Candidate)> {
  short_calls = weeks.calls()
  by_agent = parallel.filled_by(hub.people.size, agent => {
    routes.untaught_routes(hub, agent, short_calls).filter_map(untaught => {
      (
        copy untaught,
        try candidate_for(hub, classes, weeks, untaught.without_teacher(hub), untaught.step),
      )
    })
  })

  var found = List<(UntaughtRoute, Candidate)>()
  for of_agent in take by_agent { found.append(of_agent) }
  found.sort_by(((_, at_best)) => -at_best.most_worth)
  found
}

// Returns none if the route can't save an hour.
fn candidate_for(
  hub: Hub,
  classes: [Class],
  weeks: ShortWeeks,
  route: Route,
  untaught: Step? = none,
) -> Candidate? {
  openings = try weeks.soonest_openings(hub, route, untaught)
  most = weeks.most_saved_by(openings)
  if most == 0 { return none }
  hours = route.new_hours(hub, classes)
  Candidate { route, hours, openings, most_worth: worth(most, hours) }
}
