// Finds the next training for an ordinary week: the route that removes the most risk for each hour
// in class. That doesn't depend on its dates, so a route is ranked first, and only booked if it
// could win. search.stet has the parts that week_search.stet uses too.
import ./absences { Gap, Outlook }
import ./booking { Booking }
import ./drafts { Drafts }
import ./hub { Hub }
import ./new_teachers { NewTeachers }
import ./routes { Route, Routes }
import ./search { Choice }
import ./staffing { Class }

// Relief for each hour in class: of the minimum cover first, and then of the full demand.
type Worth = (F64, F64)

const worthless: Worth = (0.0, 0.0)

fn worth(relief: Gap, hours: Int) -> Worth {
  (F64(relief.minimum) / F64(hours), F64(relief.full) / F64(hours))
}

// The highest comes first. Of routes that are worth as much, any that seats an agent on long leave
// comes last, and a detour comes after a direct route.
data Rank { worth: Worth = worthless, avoids_long_leave: Bool = false, is_direct: Bool = false }
Rank is Ordered

// `best_rank` is by a bound on the route's relief, since measuring that is slow.
data Candidate { agent: Size, route: Route, new_calls: List<Size>, best_rank: Rank }

type OrdinarySearch {
  hub: read Hub,
  classes: [Class],
  outlook: read Outlook,
  on_long_leave: Set<Size>,
  routes: read Routes,
  drafts: Drafts,
  reliefs: Map<(Size, List<Size>), Gap> = Map(),  // by agent and new calls
  choice: Choice<Rank> = Choice(Rank {}),
}

// Returns none if no route both lowers the risk and has dates.
pub fn best_booking(hub: Hub, classes: [Class]) -> Booking? {
  outlook = Outlook(hub, classes)
  on_long_leave = hub.on_long_leave()
  routes = Routes(hub, classes, avoided: on_long_leave)
  var run = OrdinarySearch {
    hub,
    classes,
    outlook,
    on_long_leave,
    routes,
    drafts: Drafts(hub, classes),
  }

  run.book_one_by_one(run.candidates())
  run.try_new_teachers()
  run.choice.best
}

// Every route that might relieve a bottleneck. Direct ones are marked, as they win ties.
fn OrdinarySearch.candidates(self) -> List<Candidate> {
  calls = @outlook.short_calls()
  search.gather(@hub, agent => {
    var direct = Set<Route>(), detours = Set<Route>()
    for call in calls {
      direct.extend(@routes.to_call(@hub, agent, @hub.calls[call]))
      detours.extend(@routes.detours_to_call(@hub, agent, @hub.calls[call]))
    }

    direct.union(detours)
      .filter_map(route => @candidate(agent, route, is_direct: direct.has(route)))
  })
}

// Returns none if the route can't relieve a bottleneck.
fn OrdinarySearch.candidate(
  self,
  agent: Size,
  route: Route,
  is_direct: Bool = false,
) -> Candidate? {
  new_calls = route.calls_opened(@hub, @classes, agent)
  most = @outlook.most_relief(agent, new_calls)
  if most == Gap {} { return none }
  best_rank = Rank {
    worth: worth(most, route.hours(@hub)),
    avoids_long_leave: not route.seats_any(@on_long_leave),
    is_direct,
  }

  Candidate { agent, route, new_calls, best_rank }
}

fn OrdinarySearch.rank_of(edit self, candidate: Candidate) -> Rank {
  relief = @reliefs.get_or_insert_by(
    (candidate.agent, copy candidate.new_calls),
    () => @outlook.relief(candidate.agent, candidate.new_calls),
  )
  Rank { ..candidate.best_rank, worth: worth(relief, candidate.route.hours(@hub)) }
}

// A tie is known before it's booked, so every one that's tried counts, even if it finds no dates.
fn OrdinarySearch.book_one_by_one(edit self, take queue: List<Candidate>) {
  queue.sort_with((one, other) => one.best_rank > other.best_rank)
  for candidate in queue {
    if not @choice.is_open_to(candidate.best_rank) { break }
    rank = @rank_of(candidate)
    if rank.worth == worthless or not @choice.is_open_to(rank) { continue }
    @choice.offer(@drafts.book(candidate.route), rank)
  }
}

// A new teacher only adds hours, so a route has to be worth more than the best without them.
fn OrdinarySearch.try_new_teachers(edit self) {
  var queue = search.untaught_candidates(@hub, @routes, @outlook.short_calls(), untaught => {
    @candidate(untaught.step.trainee, untaught.without_teacher(@hub))
  })

  queue.sort_with((one, other) => one.1.best_rank > other.1.best_rank)
  var teachers = NewTeachers(@hub, @routes)
  for (untaught, at_best) in queue {
    if at_best.best_rank.worth <= @choice.rank.worth { break }
    if @rank_of(at_best).worth <= @choice.rank.worth { continue }
    taught = teachers.supply(edit @drafts, untaught, @hub.week_count)
    @book_one_by_one(taught.filter_map(route => @candidate(at_best.agent, route)))
  }
}
