// Chooses who learns what. It books, one at a time, the route that removes the most risk for each
// hour in class, and then the one that saves the most hours under the minimum in the plan's own
// weeks. That gives a good plan quickly, but not always the cheapest or the most complete.
import ./absences { Gap, Outlook }
import ./booking { Booking }
import ./calendar { Calendar }
import ./hub { Hub }
import ./routes { Route, Routes, Step }
import ./seats { Seat }
import ./short_weeks { Opening, ShortWeeks }
import ./staffing { Class }

// Relief for each hour in class: of the minimum cover first, and then of the full demand.
type Worth = (F64, F64)

const worthless: Worth = (0.0, 0.0)

// How many routes of equal worth are given dates, to see which ends first. A large hub can have
// hundreds.
const max_ties = 8

fn worth(relief: Gap, hours: Int) -> Worth {
  (per_hour(relief.minimum, hours), per_hour(relief.full, hours))
}

// A move to an earlier class of the same course takes no hours, so its worth is infinite.
fn per_hour(relief: Int, hours: Int) -> F64 {
  if relief == 0 { 0.0 } else { F64(relief) / F64(hours) }
}

// `effect` is what the route would change, in the form that's needed to measure its worth.
pub data Candidate<T> { route: Route, most_worth: Worth, effect: T }

pub data NewCalls { agent: Size, calls: List<Size> }

// What a seat may be kept for: just an ordinary week, or the minimum in the plan's own weeks too.
type Goal = ordinary_week | all_weeks

pub fn plan_ordinary(hub: Hub) -> Calendar {
  claim calendar.keeps_rules(hub, result.classes)

  var classes = List<Class>()
  settle(hub, edit classes, :ordinary_week)
  checked(hub, classes)
}

pub fn plan(hub: Hub) -> Calendar {
  claim calendar.keeps_rules(hub, result.classes)

  var classes = List<Class>()
  settle(hub, edit classes, :ordinary_week)

  // This ends, since each round lowers the hours under the minimum.
  while add_for_short_weeks(hub, edit classes) { settle(hub, edit classes, :all_weeks) }
  checked(hub, classes)
}

fn checked(hub: Hub, classes: [Class]) -> Calendar {
  claim calendar.keeps_rules(hub, result.classes)

  Calendar(hub, classes) catch fault { panic("the planner broke a rule: {fault.message}") }
}

// Books what an ordinary week needs, and tidies the calendar.
fn settle(hub: Hub, edit classes: List<Class>, goal: Goal) {
  // Dropping a seat or moving a class frees hours, which may make room for more. This ends, since
  // each booking lowers the risk, no dropped seat raises it, and a class only moves forward.
  loop {
    add_classes(hub, edit classes)
    has_dropped = drop_needless_seats(hub, edit classes, goal)
    has_moved = booking.bring_forward(hub, edit classes)
    if not has_dropped and not has_moved { break }
  }
}

// A later choice can make an earlier one pointless. Returns whether any seat was dropped.
fn drop_needless_seats(hub: Hub, edit classes: List<Class>, goal: Goal) -> Bool {
  risk = Outlook(hub, classes).risk()
  under = if goal is :all_weeks { some(short_weeks.hours_under(hub, classes)) } else { none }
  var has_dropped = false
  for at in reverse 0..classes.size {
    for seat in reverse 0..classes[at].trainees.size {
      fewer = seats.without(classes, Seat { class: at, trainee: classes[at].trainees[seat] })
      if under is some(hours) and short_weeks.hours_under(hub, fewer) != hours { continue }
      if Outlook(hub, fewer).risk() == risk and is_allowed(hub, fewer) {
        classes = fewer
        has_dropped = true
      }
    }
  }

  has_dropped
}

fn is_allowed(hub: Hub, classes: [Class]) -> Bool {
  _ = Calendar(hub, classes) catch _ { return false }
  true
}

// Books routes until none is left that lowers the risk and finds dates. Detours are a last resort,
// as there can be many.
fn add_classes(hub: Hub, edit classes: List<Class>) {
  var last_worth = Map<Route, Worth>()
  loop {
    is_fresh_look = last_worth.is_empty()
    match best_booking(hub, classes, edit last_worth) {
      some(booked) => classes = booked.classes
      none if is_fresh_look => {
        booked = best_booking(hub, classes, edit last_worth, by_detours: true) else return
        classes = booked.classes
      }
      none => last_worth.clear()
    }
  }
}

fn best_booking(
  hub: Hub,
  classes: [Class],
  edit last_worth: Map<Route, Worth>,
  by_detours: Bool = false,
) -> Booking? {
  outlook = Outlook(hub, classes)
  best_of(
    hub,
    classes,
    candidates(hub, classes, outlook, by_detours),
    edit last_worth,
    (candidate, _) => {
      worth(
        outlook.relief(candidate.effect.agent, candidate.effect.calls),
        candidate.route.hours(hub),
      )
    },
  )
}

// Books routes that lower the hours under the minimum. Returns whether there were any.
fn add_for_short_weeks(hub: Hub, edit classes: List<Class>) -> Bool {
  var has_booked = false
  while best_for_short_weeks(hub, classes) is some(booked) {
    classes = booked.classes
    has_booked = true
  }

  has_booked
}

// Every route gets a fresh look each time, as one booking often changes the dates of another.
fn best_for_short_weeks(hub: Hub, classes: [Class]) -> Booking? {
  var last_worth = Map<Route, Worth>()
  weeks = ShortWeeks(hub, classes)
  best_of(
    hub,
    classes,
    week_candidates(hub, classes, weeks),
    edit last_worth,
    (candidate, booked) => {
      saved = match booked {
        some(with_route) => weeks.saved_with(hub, with_route.classes)
        none => weeks.saved_by(candidate.effect)
      }

      worth(Gap { minimum: saved }, candidate.route.new_hours(hub, classes))
    },
  )
}

// Of the routes that are worth most, this takes the one that ends first, with the fewest classes.
// `measure` gives a route's worth as it's booked or, with no booking, the most that dates could
// make it worth.
//
// Measuring a route is slow, and a route seldom gains worth from the booking of another. So one
// isn't measured again while its `last_worth` is below the best. The exceptions get their turn in
// a fresh look.
fn best_of<T>(
  hub: Hub,
  classes: [Class],
  take queue: List<Candidate<T>>,
  edit last_worth: Map<Route, Worth>,
  measure: fn(Candidate<T>, Booking?) -> Worth,
) -> Booking? {
  for edit candidate in queue {
    if last_worth.get(candidate.route) is some(last) and last < candidate.most_worth {
      candidate.most_worth = last
    }
  }

  queue.retain(candidate => candidate.most_worth > worthless)
  queue.sort_by(candidate => (-candidate.most_worth.0, -candidate.most_worth.1))
  var best: Booking? = none, best_worth = worthless, ties = 0

  // Many routes begin with the same step. Once one has found no dates, this says if that step has.
  var has_dates = Map<Step, Bool>()
  for candidate in queue {
    is_worth_a_look =
      candidate.most_worth > best_worth or (candidate.most_worth == best_worth and ties < max_ties)
    if not is_worth_a_look { break }
    first_step = candidate.route.steps[0]

    // A seat that a later step gives up may make room for the first.
    is_stuck = has_dates.get(first_step) == some(false)
      and candidate.route.steps[1..].all(step => booking.slower_seat(hub, classes, step) is none)
    if is_stuck {
      last_worth[candidate.route] = worthless
      continue
    }

    at_best = measure(candidate, none)
    last_worth[candidate.route] = at_best
    if at_best == worthless or at_best < best_worth { continue }
    ties = if at_best == best_worth { ties + 1 } else { ties }
    if at_best == best_worth and ties > max_ties { continue }
    booked = booking.book(hub, classes, candidate.route) else {
      last_worth[candidate.route] = worthless
      if not has_dates.has(first_step) {
        has_dates[first_step] =
          booking.book(hub, classes, Route { steps: [first_step] }) is not none
      }

      continue
    }

    its_worth = measure(candidate, booked)
    last_worth[candidate.route] = its_worth
    if its_worth > best_worth {
      (best, best_worth, ties) = (booked, its_worth, 0)
    } else if its_worth == best_worth and best is some(other) and is_sooner(booked, other) {
      best = booked
    }
  }

  best
}

fn is_sooner(one: Booking, other: Booking) -> Bool {
  (one.end, one.classes.size) < (other.end, other.classes.size)
}

// Every route, or every detour, that might relieve a bottleneck.
pub fn candidates(
  hub: Hub,
  classes: [Class],
  outlook: Outlook,
  by_detours: Bool = false,
) -> List<Candidate<NewCalls>> {
  var short_calls = Set<Size>()
  for shortage in outlook.shortages {
    for bottleneck in shortage.bottlenecks { short_calls.extend(bottleneck.calls) }
  }

  routes = Routes(hub, classes)
  var found = List<Candidate<NewCalls>>()
  for agent in 0..hub.people.size {
    skills = staffing.final_skills(hub, classes, agent)
    var seen = Set<Route>()
    for call in short_calls {
      ways = if by_detours {
        routes.detours_to_call(hub, agent, hub.calls[call])
      } else {
        routes.to_call(hub, agent, hub.calls[call])
      }

      for route in ways {
        if not seen.add(route) { continue }
        new_calls = calls_opened(hub, skills, route.skills_for(hub, agent))
        most = outlook.most_relief(agent, new_calls)
        if most == Gap {} { continue }
        effect = NewCalls { agent, calls: new_calls }
        found.push(Candidate { most_worth: worth(most, route.hours(hub)), route, effect })
      }
    }
  }

  found
}

// Every route that might save hours under the minimum. Detours compete with the rest, since one
// that ends sooner can be worth more.
fn week_candidates(
  hub: Hub,
  classes: [Class],
  weeks: ShortWeeks,
) -> List<Candidate<List<Opening>>> {
  short_calls = weeks.calls()
  routes = Routes(hub, classes, has_moves: true)
  var found = List<Candidate<List<Opening>>>()
  for agent in 0..hub.people.size {
    var seen = Set<Route>()
    for call in short_calls {
      kind = hub.calls[call]
      for route in routes.to_call(hub, agent, kind) + routes.detours_to_call(hub, agent, kind) {
        if not seen.add(route) { continue }
        gains = weeks.soonest_gains(hub, route) else continue
        openings = weeks.openings(hub, gains)
        most = Gap { minimum: weeks.most_saved_by(openings) }
        if most == Gap {} { continue }
        most_worth = worth(most, route.new_hours(hub, classes))
        found.push(Candidate { route, most_worth, effect: openings })
      }
    }
  }

  found
}

fn calls_opened(hub: Hub, skills: List<Size>, new_skills: List<Size>) -> List<Size> {
  before = staffing.calls_taken_with(hub.calls, skills)
  after = staffing.calls_taken_with(hub.calls, skills + new_skills)
  var opened = List<Size>()
  for call in 0..hub.calls.size {
    if after[call] and not before[call] { opened.push(call) }
  }

  opened
}
