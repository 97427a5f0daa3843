// Works out why a plan leaves a group of demand fragile.
import ./absences { Gap, Outlook }
import ./hub { Hub, Person, Study }
import ./risk_report { Group }
import ./routes { Route, Routes }
import ./search
import ./staffing { Class }

pub type Obstacle =
  | courses          // No training that was found would help.
  | dates            // Some would, but it wasn't booked.
  | dates_or_limits  // The same, in a hub that has limits on study.

// An agent, and the calls that some training would let them take.
data Prospect { agent: Size, new_calls: List<Size> }

// The obstacle for each group. The outlook is the one after these classes.
pub fn find(hub: Hub, classes: [Class], outlook: Outlook, groups: [Group]) -> List<Obstacle> {
  prospects = find_prospects(without_limits(hub), classes, outlook)
  has_limits = hub.people.any(person => person.study != Study {})
  groups.map(group => {
    if not would_help(prospects, outlook, group) { return Obstacle.courses }
    if has_limits { :dates_or_limits } else { :dates }
  })
}

// A course would still help if it's too long for the plan, or for someone's limits on study.
fn without_limits(hub: Hub) -> Hub {
  people = hub.people.map(person => Person { ..person, study: Study {} })
  Hub { ..hub, week_count: u32.max_value(), people }
}

// What each direct route to a short call would open, if that might relieve a bottleneck.
fn find_prospects(hub: Hub, classes: [Class], outlook: Outlook) -> List<Prospect> {
  routes = Routes(hub, classes)
  calls = outlook.short_calls()
  search.gather(hub, agent => {
    var ways = Set<Route>()
    for call in calls { ways.extend(routes.to_call(hub, agent, hub.calls[call])) }
    ways
      .map(route => Prospect { agent, new_calls: route.calls_opened(hub, classes, agent) })
      .filter(prospect => outlook.most_relief(agent, prospect.new_calls) != Gap {})
  })
}

// Whether any of them would shrink a gap that's listed under the group, by taking its calls.
fn would_help(prospects: [Prospect], outlook: Outlook, group: Group) -> Bool {
  shortages = outlook.shortages.filter(shortage => {
    shortage.level is :full and group.shortfalls.any(((away, _)) => away == shortage.away)
  })

  prospects.any(prospect => {
    new_calls = prospect.new_calls.filter(call => group.calls.has(call))
    shortages.any(shortage => shortage.relief(prospect.agent, new_calls) > 0)
  })
}
