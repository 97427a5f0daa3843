// Tries absences against one of the plan's weeks, with its leave, special demand and classes.
import ./absences { Gap }
import ./cover
import ./hub { Hub, Level }
import ./rota { Rota }
import ./staffing { Class, is_planned }

// `cost` is what the absence adds to the gap that the week has anyway.
pub data Absence { agent: Size, cost: Gap }

// The rota is for the same week as `planned`, but the agent offers no hours.
spec fn is_without(rota: Rota, planned: Rota, agent: Size) -> Bool {
  rota.needs == planned.needs
    and rota.offers.size == planned.offers.size
    and every at, offer in rota.offers {
      offer.can_take == planned.offers[at].can_take
        and offer.hours == (if at == agent { 0 } else { planned.offers[at].hours })
    }
}

// The best rota without the agent leaves this many more hours unanswered than the best with them.
spec fn is_loss(hours: Int, planned: Rota, agent: Size) -> Bool {
  planned.is_best() and any without: Rota {
    is_without(without, planned, agent)
      and without.is_best()
      and hours == without.unanswered() - planned.unanswered()
  }
}

// The absence costs the week just what it says, of the minimum and of the full demand.
spec fn is_exact(absence: Absence, hub: Hub, classes: [Class], week: Int) -> Bool {
  every level: Level {
    hours = if level is :full { absence.cost.full } else { absence.cost.minimum }
    any planned: Rota {
      is_planned(planned, hub, classes, week, level) and is_loss(hours, planned, absence.agent)
    }
  }
}

// However the week's hours are shared out as planned, the others could leave no more calls
// unanswered without this agent.
pub spec fn can_spare(hub: Hub, classes: [Class], week: Int, level: Level, agent: Size) -> Bool {
  every planned: Rota {
    if is_planned(planned, hub, classes, week, level) {
      any without: Rota {
        is_without(without, planned, agent) and without.unanswered() <= planned.unanswered()
      }
    }
  }
}

pub spec fn can_absorb_in(hub: Hub, classes: [Class], week: Int, agent: Size) -> Bool {
  can_spare(hub, classes, week, :minimum, agent) and can_spare(hub, classes, week, :full, agent)
}

pub spec fn is_listed(found: [Absence], agent: Size) -> Bool {
  any absence in found { absence.agent == agent }
}

// Those of the agents whose absence the week can't absorb, in the same order. For any who are in
// `minimum_only`, just the minimum counts.
pub fn unabsorbed(
  hub: Hub,
  classes: [Class],
  week: Int,
  agents: [Size],
  minimum_only: [Size] = [],
) -> List<Absence> {
  claim every agent: Size {
    is_spared = if minimum_only.has(agent) {
      can_spare(hub, classes, week, :minimum, agent)
    } else {
      can_absorb_in(hub, classes, week, agent)
    }

    is_listed(result, agent) == (agents.has(agent) and not is_spared)
  }

  claim every absence in result { is_exact(absence, hub, classes, week) }

  minimum = staffing.week_rota(hub, classes, week, :minimum)
  full = staffing.week_rota(hub, classes, week, :full)
  var found = List<Absence>()
  for agent in agents {
    cost = Gap { minimum: hours_lost(minimum, agent), full: hours_lost(full, agent) }
    proof loss_decides(cost.minimum, minimum, hub, classes, week, :minimum, agent)
    proof loss_decides(cost.full, full, hub, classes, week, :full, agent)
    if cost.minimum > 0 or (cost.full > 0 and not minimum_only.has(agent)) {
      found.push(Absence { agent, cost })
    }
  }

  found
}

// Everyone else keeps the hours that they offer, so a class whose teacher is away frees nobody.
pub fn hours_lost(planned: Rota, agent: Size) -> Int {
  proved require planned.is_best()
  claim is_loss(result, planned, agent)

  var without = copy planned
  without.send_away(agent)
  cover.fill(edit without)
  without.shortfall() - planned.shortfall()
}

proof fn loss_decides(
  hours: Int,
  planned: Rota,
  hub: Hub,
  classes: [Class],
  week: Int,
  level: Level,
  agent: Size,
) {
  require is_planned(planned, hub, classes, week, level) and is_loss(hours, planned, agent)
  claim can_spare(hub, classes, week, level, agent) == (hours <= 0)

  prove every other: Rota {
    if is_planned(other, hub, classes, week, level) {
      other.needs == planned.needs and other.offers == planned.offers
    }
  }

  prove every one: Rota {
    every other: Rota {
      if is_without(one, planned, agent) and is_without(other, planned, agent) {
        one.offers == other.offers
      }
    }
  }
}
