// Chooses who learns what. It books, one at a time, the route that removes the most risk for each
// hour in class. That gives a good plan quickly, but not always the cheapest or the most complete.
import ./absences { Gap, Outlook }
import ./booking { Booking }
import ./calendar { Calendar }
import ./hub { Hub }
import ./routes { Route, Routes }
import ./staffing { Class }

// Relief for each hour in class: of the minimum cover first, and then of the full demand.
type Worth = (F64, F64)

fn worth(relief: Gap, hours: Int) -> Worth {
  (F64(relief.minimum) / F64(hours), F64(relief.full) / F64(hours))
}

pub data Candidate { agent: Size, route: Route, new_calls: List<Size>, most_worth: Worth }

pub fn plan(hub: Hub) -> Calendar {
  var classes = List<Class>()

  // Dropping a seat frees hours, which may make room for more. This ends, since each booking
  // lowers the risk and no dropped seat raises it.
  loop {
    while best_booking(hub, classes) is some(booked) { classes = booked.classes }
    if not drop_needless_seats(hub, edit classes) { break }
  }

  Calendar(hub, classes) catch fault { panic("the planner broke a rule: {fault.message}") }
}

// A later choice can make an earlier one pointless. Returns whether any seat was dropped.
fn drop_needless_seats(hub: Hub, edit classes: List<Class>) -> Bool {
  risk = Outlook(hub, classes).risk()
  var has_dropped = false
  for at in reverse 0..classes.size {
    for seat in reverse 0..classes[at].trainees.size {
      var fewer = copy classes
      _ = fewer[at].trainees.remove(seat)
      if fewer[at].trainees.is_empty() { _ = fewer.remove(at) }
      if Outlook(hub, fewer).risk() == risk and keeps_rules(hub, fewer) {
        classes = fewer
        has_dropped = true
      }
    }
  }

  has_dropped
}

fn keeps_rules(hub: Hub, classes: [Class]) -> Bool {
  _ = Calendar(hub, classes) catch _ { return false }
  true
}

// Of the routes that are worth most, this takes the one that ends first, with the fewest classes.
fn best_booking(hub: Hub, classes: [Class]) -> Booking? {
  outlook = Outlook(hub, classes)
  var best: Booking? = none, best_worth: Worth = (0.0, 0.0)
  for candidate in candidates(hub, classes, outlook) {
    if candidate.most_worth < best_worth { break }
    relief = outlook.relief(candidate.agent, candidate.new_calls)
    its_worth = worth(relief, candidate.route.hours(hub))
    if relief == Gap {} or its_worth < best_worth { continue }
    booked = booking.book(hub, classes, candidate.route) else continue
    if its_worth == best_worth and best is some(other) and not is_sooner(booked, other) { continue }
    best = booked
    best_worth = its_worth
  }

  best
}

fn is_sooner(one: Booking, other: Booking) -> Bool {
  (one.end, one.classes.size) < (other.end, other.classes.size)
}

// Every route that might relieve a bottleneck, the most promising first.
pub fn candidates(hub: Hub, classes: [Class], outlook: Outlook) -> List<Candidate> {
  var short_calls = Set<Size>()
  for shortage in outlook.shortages {
    for bottleneck in shortage.bottlenecks { short_calls.extend(bottleneck.calls) }
  }

  routes = Routes(hub, classes)
  var found = List<Candidate>()
  for agent in 0..hub.people.size {
    skills = staffing.final_skills(hub, classes, agent)
    var seen = Set<Route>()
    for call in short_calls {
      for route in routes.to_call(hub, agent, hub.calls[call]) {
        if not seen.add(route) { continue }
        new_calls = calls_opened(hub, skills, route.skills_for(hub, agent))
        most = outlook.most_relief(agent, new_calls)
        if most == Gap {} { continue }
        found.push(Candidate { agent, most_worth: worth(most, route.hours(hub)), route, new_calls })
      }
    }
  }

  found.sort_by(candidate => (-candidate.most_worth.0, -candidate.most_worth.1))
  found
}

fn calls_opened(hub: Hub, skills: List<Size>, new_skills: List<Size>) -> List<Size> {
  before = staffing.calls_taken_with(hub.calls, skills)
  after = staffing.calls_taken_with(hub.calls, skills + new_skills)
  var opened = List<Size>()
  for call in 0..hub.calls.size {
    if after[call] and not before[call] { opened.push(call) }
  }

  opened
}
