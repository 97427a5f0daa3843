// Tries absences against one of the plan's weeks, with its leave, special demand and classes.
import ./absences { Gap, Outlook }
import ./cover
import ./hub { Hub, Level }
import ./rota { Rota }
import ./staffing { Class, finished_by, is_planned }
import ./standings { Standings, is_absorbed, keeps_minimum }

// `cost` is what the absence adds to the gap that the week has anyway.
pub data Absence { agent: Size, cost: Gap }

// The rota is for the same week as `planned`, but the agent offers no hours.
spec fn is_without(rota: Rota, planned: Rota, agent: Size) -> Bool {
  rota.needs == planned.needs
    and rota.offers.size == planned.offers.size
    and every at, offer in rota.offers {
      offer.can_take == planned.offers[at].can_take
        and offer.hours == (if at == agent { 0 } else { planned.offers[at].hours })
    }
}

// The best rota without the agent leaves this many more hours unanswered than the best with them.
spec fn is_loss(hours: Int, planned: Rota, agent: Size) -> Bool {
  planned.is_best() and any without: Rota {
    is_without(without, planned, agent)
      and without.is_best()
      and hours == without.unanswered() - planned.unanswered()
  }
}

// The absence costs the week just what it says, of the minimum and of the full demand.
spec fn is_exact(absence: Absence, hub: Hub, classes: [Class], week: Int) -> Bool {
  every level: Level {
    hours = if level is :full { absence.cost.full } else { absence.cost.minimum }
    any planned: Rota {
      is_planned(planned, hub, classes, week, level) and is_loss(hours, planned, absence.agent)
    }
  }
}

// However the week's hours are shared out as planned, the others could leave no more calls
// unanswered without this agent.
spec fn can_spare(hub: Hub, classes: [Class], week: Int, level: Level, agent: Size) -> Bool {
  every planned: Rota {
    if is_planned(planned, hub, classes, week, level) {
      any without: Rota {
        is_without(without, planned, agent) and without.unanswered() <= planned.unanswered()
      }
    }
  }
}

spec fn can_absorb_in(hub: Hub, classes: [Class], week: Int, agent: Size) -> Bool {
  can_spare(hub, classes, week, :minimum, agent) and can_spare(hub, classes, week, :full, agent)
}

spec fn is_listed(found: [Absence], agent: Size) -> Bool {
  any absence in found { absence.agent == agent }
}

spec fn ended_by(classes: [Class], week: Int) -> [Class] {
  classes.filter(class => class.first_week + class.course.weeks <= week)
}

// Rule 9 of NOTES.md.
spec fn lists_just_the_exceptions(found: [Absence], hub: Hub, classes: [Class], week: Int) -> Bool {
  every agent: Size {
    is_listed(found, agent)
      == if is_absorbed(hub, ended_by(classes, week), agent) {
        not can_absorb_in(hub, classes, week, agent)
      } else {
        keeps_minimum(hub, ended_by(classes, week), agent)
          and not can_spare(hub, classes, week, :minimum, agent)
      }
  }
}

// Each week's exceptions to the standings that the agents have by then.
pub fn exceptions_by_week(hub: Hub, classes: [Class]) -> List<List<Absence>> {
  claim result.size == hub.week_count
  claim every week, found in result { lists_just_the_exceptions(found, hub, classes, week) }

  var weeks = List<List<Absence>>(), latest = Standings {}
  for week in 0..hub.week_count {
    invariant weeks.size == week
    invariant every earlier, found in weeks {
      lists_just_the_exceptions(found, hub, classes, earlier)
    }

    invariant week == 0
      or standings.are_true(latest, hub, ended_by(classes, week - 1), hub.people.size)

    // The standings only change when a class ends.
    if week == 0 or classes.any(class => class.end() == week) {
      latest = standings_from(hub, classes, week)
    } else {
      prove ended_by(classes, week) == ended_by(classes, week - 1)
    }

    weeks.push(exceptions(hub, classes, week, latest))
  }

  weeks
}

fn standings_from(hub: Hub, classes: [Class], week: Int) -> Standings {
  claim standings.are_true(result, hub, ended_by(classes, week), hub.people.size)

  Standings(hub, Outlook(hub, finished_by(classes, week)))
}

// The week lacks the cover that the agent's standing promises.
spec fn is_exception(
  hub: Hub,
  classes: [Class],
  week: Int,
  promised: Standings,
  agent: Size,
) -> Bool {
  if promised.absorbed.has(agent) {
    not can_absorb_in(hub, classes, week, agent)
  } else {
    promised.minimum_only.has(agent) and not can_spare(hub, classes, week, :minimum, agent)
  }
}

// They're in the file's order.
fn exceptions(hub: Hub, classes: [Class], week: Int, promised: Standings) -> List<Absence> {
  claim every agent: Size {
    is_listed(result, agent) == is_exception(hub, classes, week, promised, agent)
  }

  claim every absence in result { is_exact(absence, hub, classes, week) }

  minimum = staffing.week_rota(hub, classes, week, :minimum)
  full = staffing.week_rota(hub, classes, week, :full)
  agents = (promised.absorbed + promised.minimum_only).sorted()
  var found = List<Absence>()
  for at, agent in agents {
    invariant every other: Size {
      is_listed(found, other)
        == (agents[..at].has(other) and is_exception(hub, classes, week, promised, other))
    }

    cost = Gap { minimum: hours_lost(minimum, agent), full: hours_lost(full, agent) }
    proof loss_decides(cost.minimum, minimum, hub, classes, week, :minimum, agent)
    proof loss_decides(cost.full, full, hub, classes, week, :full, agent)
    if cost.minimum > 0 or (cost.full > 0 and promised.absorbed.has(agent)) {
      found.push(Absence { agent, cost })
    }
  }

  found
}

// Everyone else keeps the hours that they offer, so a class whose teacher is away frees nobody.
pub fn hours_lost(planned: Rota, agent: Size) -> Int {
  proved require planned.is_best()
  claim is_loss(result, planned, agent)

  var without = copy planned
  without.send_away(agent)
  cover.fill(edit without)
  without.shortfall() - planned.shortfall()
}

proof fn loss_decides(
  hours: Int,
  planned: Rota,
  hub: Hub,
  classes: [Class],
  week: Int,
  level: Level,
  agent: Size,
) {
  require is_planned(planned, hub, classes, week, level) and is_loss(hours, planned, agent)
  claim can_spare(hub, classes, week, level, agent) == (hours <= 0)

  prove every other: Rota {
    if is_planned(other, hub, classes, week, level) {
      other.needs == planned.needs and other.offers == planned.offers
    }
  }

  prove every one: Rota {
    every other: Rota {
      if is_without(one, planned, agent) and is_without(other, planned, agent) {
        one.offers == other.offers
      }
    }
  }
}
