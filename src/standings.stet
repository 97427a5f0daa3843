// Sorts the agents by what an ordinary week without each of them would lose.
import ./absences { Outlook, is_outlook }
import ./hub { Hub }
import ./staffing { Class }

// Each agent is in just one list, and each list is in the file's order.
pub data Standings {
  absorbed: List<Size> = [],
  minimum_only: List<Size> = [],  // The minimum can spare them, but the full demand can't.
  below_minimum: List<Size> = [],
}

spec fn is_agent(hub: Hub, person: Size) -> Bool {
  person < hub.people.size and hub.people[person].is_agent
}

pub spec fn is_absorbed(hub: Hub, finished: [Class], agent: Size) -> Bool {
  is_agent(hub, agent) and absences.can_absorb(hub, finished, agent)
}

// The agent is under "Absorbed" or "Minimum cover only".
pub spec fn keeps_minimum(hub: Hub, finished: [Class], agent: Size) -> Bool {
  is_agent(hub, agent) and absences.can_spare(hub, finished, :minimum, agent)
}

// These are just the standings after some classes, of the agents before `end`.
pub spec fn are_true(found: Standings, hub: Hub, finished: [Class], end: Int) -> Bool {
  every agent: Size {
    is_sorted = agent < end and is_agent(hub, agent)
    found.absorbed.has(agent) == (is_sorted and is_absorbed(hub, finished, agent))
      and found.minimum_only.has(agent)
        == (is_sorted
          and keeps_minimum(hub, finished, agent)
          and not is_absorbed(hub, finished, agent))
      and found.below_minimum.has(agent) == (is_sorted and not keeps_minimum(hub, finished, agent))
  }
}

pub fn Standings.new(hub: Hub, outlook: Outlook) -> Standings {
  claim every finished: List<Class> {
    if is_outlook(outlook, hub, finished) { are_true(result, hub, finished, hub.people.size) }
  }

  var found = Standings {}
  for number, person in hub.people {
    // The agents so far are sorted, which is what `are_true` has its `end` for.
    invariant every finished: List<Class> {
      if is_outlook(outlook, hub, finished) { are_true(found, hub, finished, number) }
    }

    if not person.is_agent { continue }
    (is_fully_spared, is_spared) = (outlook.absorbs(number), outlook.keeps_minimum_without(number))
    prove every finished: List<Class> {
      if is_outlook(outlook, hub, finished) {
        is_fully_spared == is_absorbed(hub, finished, number)
          and is_spared == keeps_minimum(hub, finished, number)
      }
    } by {
      absences.absorbs_just_what_it_can(outlook, hub, finished, number)
    }

    if is_fully_spared {
      found.absorbed.push(number)
    } else if is_spared {
      found.minimum_only.push(number)
    } else {
      found.below_minimum.push(number)
    }
  }

  found
}
