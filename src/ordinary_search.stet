// Finds the next training for an ordinary week: the route that removes the most risk for each hour
// in class.
import parallel
import ./absences { Gap, Outlook }
import ./booking { Booking, max_ties }
import ./drafts { Drafts }
import ./hub { Hub }
import ./new_teachers { NewTeachers }
import ./routes { Route, Routes, UntaughtRoute }
import ./staffing { Class }

// Relief for each hour in class: of the minimum cover first, and then of the full demand.
type Worth = (F64, F64)

const worthless: Worth = (0.0, 0.0)

fn worth(relief: Gap, hours: Int) -> Worth {
  (F64(relief.minimum) / F64(hours), F64(relief.full) / F64(hours))
}

// The highest comes first. Of routes that are worth as much, any that seats an agent on long leave
// comes last, and a detour comes after a direct route.
data Rank { worth: Worth = worthless, avoids_long_leave: Bool = false, is_direct: Bool = false }
Rank is Ordered

// `best_rank` is by a bound on the route's relief, since measuring that is slow.
data Candidate { agent: Size, route: Route, new_calls: List<Size>, best_rank: Rank }

// Of the routes that rank highest, this takes the one that ends first, with the fewest classes.
pub fn best_booking(hub: Hub, classes: [Class]) -> Booking? {
  outlook = Outlook(hub, classes)
  ranking = Ranking { hub, classes, outlook, on_long_leave: hub.on_long_leave() }
  routes = Routes(hub, classes, avoided: ranking.on_long_leave)
  var choice = Choice { hub, outlook, drafts: Drafts(hub, classes) }
  choice.consider(ranking.candidates(routes))

  // A new teacher only adds hours, so a route has to be worth more than the best without them.
  var teachers = NewTeachers(hub, routes)
  for (untaught, at_best) in ranking.untaught_candidates(routes) {
    if at_best.best_rank.worth <= choice.rank.worth { break }
    if choice.rank_of(at_best).worth <= choice.rank.worth { continue }
    taught = teachers.supply(edit choice.drafts, untaught, hub.week_count)
    choice.consider(taught.filter_map(route => ranking.candidate(at_best.agent, route)))
  }

  choice.best
}

// The best booking so far, and its rank.
type Choice {
  hub: read Hub,
  outlook: read Outlook,
  drafts: Drafts,
  reliefs: Map<(Size, List<Size>), Gap> = Map(),  // by agent and new calls
  best: Booking? = none,
  rank: Rank = Rank {},
  ties: Int = 0,
}

fn Choice.rank_of(edit self, candidate: Candidate) -> Rank {
  relief = @reliefs.get_or_insert_by(
    (candidate.agent, copy candidate.new_calls),
    () => @outlook.relief(candidate.agent, candidate.new_calls),
  )
  Rank { ..candidate.best_rank, worth: worth(relief, candidate.route.hours(@hub)) }
}

fn Choice.consider(edit self, take queue: List<Candidate>) {
  queue.sort_with((one, other) => one.best_rank > other.best_rank)
  for candidate in queue {
    is_worth_a_look =
      candidate.best_rank > @rank or (candidate.best_rank == @rank and @ties < max_ties)
    if not is_worth_a_look { break }
    rank = @rank_of(candidate)
    if rank.worth == worthless or rank < @rank { continue }
    if rank == @rank { @ties += 1 }
    if rank == @rank and @ties > max_ties { continue }
    booked = @drafts.book(candidate.route) else continue
    if rank > @rank {
      (@best, @rank, @ties) = (booked, rank, 0)
    } else if @best is some(other) and booked.is_sooner_than(other) {
      @best = booked
    }
  }
}

// What it takes to give a route its best rank.
type Ranking { hub: read Hub, classes: [Class], outlook: read Outlook, on_long_leave: Set<Size> }

// Every route that might relieve a bottleneck.
fn Ranking.candidates(self, routes: Routes) -> List<Candidate> {
  calls = @outlook.short_calls()
  by_agent = parallel.filled_by(@hub.people.size, agent => {
    var direct = Set<Route>(), detours = Set<Route>()
    for call in calls {
      direct.extend(routes.to_call(@hub, agent, @hub.calls[call]))
      detours.extend(routes.detours_to_call(@hub, agent, @hub.calls[call]))
    }

    direct.union(detours)
      .filter_map(route => @candidate(agent, route, is_direct: direct.has(route)))
  })

  by_agent.flat_map(found => copy found)
}

// Every untaught route that might relieve a bottleneck, and the best first.
fn Ranking.untaught_candidates(self, routes: Routes) -> List<(UntaughtRoute, Candidate)> {
  calls = @outlook.short_calls()
  by_agent = parallel.filled_by(@hub.people.size, agent => {
    routes.untaught_routes(@hub, agent, calls).filter_map(untaught => {
      (copy untaught, try @candidate(agent, untaught.without_teacher(@hub)))
    })
  })

  var found = by_agent.flat_map(of_agent => copy of_agent)
  found.sort_with((one, other) => one.1.best_rank > other.1.best_rank)
  found
}

// Returns none if the route can't relieve a bottleneck.
fn Ranking.candidate(self, agent: Size, route: Route, is_direct: Bool = false) -> Candidate? {
  new_calls = route.calls_opened(@hub, @classes, agent)
  most = @outlook.most_relief(agent, new_calls)
  if most == Gap {} { return none }
  best_rank = Rank {
    worth: worth(most, route.hours(@hub)),
    avoids_long_leave: not route.seats_any(@on_long_leave),
    is_direct,
  }

  Candidate { agent, route, new_calls, best_rank }
}
