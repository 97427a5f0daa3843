// Chooses training for the plan's own weeks. It books, one at a time, the route that saves the most
// hours under the minimum for each hour in class. What a route saves depends on its dates, so each
// is bounded, then measured on the best dates that it could hope for, and only then booked.
import parallel
import ./booking { Booking, max_ties }
import ./drafts { Drafts }
import ./hub { Hub }
import ./routes { Route, Routes }
import ./short_weeks { Opening, ShortWeeks }
import ./staffing { Class }

// `hours` are those that the route adds in class, and `openings` are on its soonest dates.
data Candidate { route: Route, hours: Int, openings: List<Opening>, most_worth: F64 }

// A move to an earlier class of the same course adds no hours, so its worth is infinite.
fn worth(saved: Int, hours: Int) -> F64 {
  if saved == 0 { 0.0 } else { F64(saved) / F64(hours) }
}

// Books routes until none is left that saves an hour. Returns whether there were any.
pub fn add_classes(hub: Hub, edit classes: List<Class>) -> Bool {
  var has_booked = false
  while best_booking(hub, classes) is some(booked) {
    classes = booked.classes
    has_booked = true
  }

  has_booked
}

// Of the routes that are worth most, this takes the one that ends first, with the fewest classes.
// They all get a fresh look each time, since one booking often changes what another would save.
pub fn best_booking(hub: Hub, classes: [Class]) -> Booking? {
  weeks = ShortWeeks(hub, classes)
  queue = candidates(hub, classes, weeks).sorted_by(candidate => -candidate.most_worth)
  var best: Booking? = none, best_worth = 0.0, ties = 0
  var drafts = Drafts(hub, classes, weeks.met_weeks)
  for batch in queue.chunks(max_ties) {
    is_worth_a_look =
      batch[0].most_worth > best_worth or (batch[0].most_worth == best_worth and ties < max_ties)
    if not is_worth_a_look { break }
    for (booked, its_worth) in try_out(hub, weeks, edit drafts, batch, best_worth) {
      if its_worth > best_worth {
        (best, best_worth, ties) = (booked, its_worth, 0)
      } else if its_worth == best_worth and best is some(other) {
        ties += 1
        if booked.is_sooner_than(other) { best = booked }
      }
    }
  }

  best
}

// Books routes and says what each is worth. It gives up on those that can't be worth `least`.
fn try_out(
  hub: Hub,
  weeks: ShortWeeks,
  edit drafts: Drafts,
  batch: [Candidate],
  least: F64,
) -> List<(Booking, F64)> {
  hopeful = batch.filter(candidate => drafts.has_time(candidate.route.steps[0], 0, hub.week_count))
  latest_ends = parallel.map(hopeful, candidate => {
    at_best = weeks.saved_by(candidate.openings)
    if at_best == 0 or worth(at_best, candidate.hours) < least { return none }
    weeks.latest_ends(
      hub,
      candidate.route,
      saved => saved > 0 and worth(saved, candidate.hours) >= least,
    )
  })

  var bookings = List<(Booking, Int)>()
  for at, candidate in hopeful {
    ends = latest_ends[at] else continue
    if drafts.book(candidate.route, ends) is some(booked) {
      bookings.push((booked, candidate.hours))
    }
  }

  parallel.map(
    bookings,
    ((booked, hours)) => (copy booked, worth(weeks.saved_with(hub, booked.classes), hours)),
  )
}

// Every route that might save hours. Detours compete with the rest, since one that ends sooner can
// be worth more.
fn candidates(hub: Hub, classes: [Class], weeks: ShortWeeks) -> List<Candidate> {
  short_calls = weeks.calls()
  if short_calls.is_empty() { return [] }
  routes = Routes(hub, classes, has_moves: true)
  by_agent = parallel.filled_by(hub.people.size, agent => {
    var ways = Set<Route>()
    for call in short_calls {
      ways.extend(routes.to_call(hub, agent, hub.calls[call]))
      ways.extend(routes.detours_to_call(hub, agent, hub.calls[call]))
    }

    ways.filter_map(route => {
      openings = try weeks.soonest_openings(hub, route)
      most = weeks.most_saved_by(openings)
      if most == 0 { return none }
      hours = route.new_hours(hub, classes)
      Candidate { route, hours, openings, most_worth: worth(most, hours) }
    })
  })

  var found = List<Candidate>()
  for of_agent in take by_agent { found.append(of_agent) }
  found
}
