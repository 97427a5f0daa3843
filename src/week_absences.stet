// Tries absences against one of the plan's weeks, with its leave, special demand and classes.
import ./absences { Gap }
import ./cover
import ./hub { Hub }
import ./rota { Rota }
import ./staffing { Class }

// `cost` is what the absence adds to the gap that the week has anyway.
pub data Absence { agent: Size, cost: Gap }

// Those of the agents whose absence the week can't absorb, in the same order.
pub fn unabsorbed(hub: Hub, classes: [Class], week: Int, agents: [Size]) -> List<Absence> {
  minimum = staffing.week_rota(hub, classes, week, :minimum)
  full = staffing.week_rota(hub, classes, week, :full)
  var found = List<Absence>()
  for agent in agents {
    cost = Gap { minimum: hours_lost(minimum, agent), full: hours_lost(full, agent) }
    if cost.minimum > 0 or cost.full > 0 { found.push(Absence { agent, cost }) }
  }

  found
}

// Everyone else keeps the hours that they offer, so a class whose teacher is away frees nobody.
fn hours_lost(planned: Rota, agent: Size) -> Int {
  var without = copy planned
  without.send_away(agent)
  cover.fill(edit without)
  without.shortfall() - planned.shortfall()
}
