// Classes add no hour to what a week is under its minimum. This is rule 3 of NOTES.md.
part of calendar

// There's a way to share out the hours that the classes leave which is no further under the
// minimum than any way to share out the week with nobody in class. Nor does it leave any one call
// under its minimum for a class's sake.
spec fn leaves_minimum_intact(hub: Hub, classes: [Class], week: Int) -> Bool {
  any rota: Rota {
    is_no_worse(rota, hub, classes, week) and misses_nobody(rota, hub, classes, week)
  }
}

spec fn is_no_worse(rota: Rota, hub: Hub, classes: [Class], week: Int) -> Bool {
  is_planned(rota, hub, classes, week, :minimum) and every other: Rota {
    if is_class_free(other, rota, hub, week) { rota.unanswered() <= other.unanswered() }
  }
}

// The rota has the same demand and skills as `planned`, and every hour that leave leaves an agent.
spec fn is_class_free(rota: Rota, planned: Rota, hub: Hub, week: Int) -> Bool {
  rota.needs == planned.needs
    and rota.offers.size == hub.people.size
    and planned.offers.size == hub.people.size
    and every at, person in hub.people {
      rota.offers[at].can_take == planned.offers[at].can_take
        and rota.offers[at].hours
          == (if person.is_agent { hours_after_leave(person, week) } else { 0 })
    }
}

// Every call that an agent who's in class could take has all that it needs.
spec fn misses_nobody(rota: Rota, hub: Hub, classes: [Class], week: Int) -> Bool {
  rota.offers.size == hub.people.size and every number, person in hub.people {
    if person.is_agent and staffing.class_hours(classes, number, week) > 0 {
      every call in 0..rota.needs.size {
        not rota.offers[number].can_take[call] or rota.covered[call] == rota.needs[call]
      }
    }
  }
}

// A week that would give every call its minimum with nobody in class still does.
pub proof fn a_met_minimum_stays_met(
  rota: Rota,
  without: Rota,
  hub: Hub,
  classes: [Class],
  week: Int,
) {
  require is_no_worse(rota, hub, classes, week)
  require is_class_free(without, rota, hub, week) and without.unanswered() == 0
  claim every at, call in hub.calls {
    rota.given.sum(row => Int(row[at])) >= call.demand_in(week).minimum
  }
}

// The harm that the minimum is there to prevent: a week in which everyone who's at work and could
// answer a call is in class.
pub proof fn someone_can_answer(hub: Hub, classes: [Class], week: Int, at: Size, agent: Size) {
  require leaves_minimum_intact(hub, classes, week)
  require at < hub.calls.size and hub.calls[at].demand_in(week).minimum > 0
  require agent < hub.people.size and hub.people[agent].is_agent
  require hours_after_leave(hub.people[agent], week) > 0
  require has_skill(hub, classes, agent, hub.calls[at].language, week)
  require has_skill(hub, classes, agent, hub.calls[at].product, week)
  claim any number, person in hub.people {
    person.is_agent
      and staffing.class_hours(classes, number, week) < hours_after_leave(person, week)
      and has_skill(hub, classes, number, hub.calls[at].language, week)
      and has_skill(hub, classes, number, hub.calls[at].product, week)
  }

  prove every rota: Rota {
    if is_no_worse(rota, hub, classes, week)
        and misses_nobody(rota, hub, classes, week)
        and staffing.class_hours(classes, agent, week) > 0 {
      any number in 0..hub.people.size {
        rota.offers[number].hours > 0 and rota.offers[number].can_take[at]
      }
    }
  } by {
    prove any number in 0..hub.people.size { rota.given[number][at] > 0 }
  }
}

// Nor is anyone ever due in class for more hours than they're at work.
pub proof fn nobody_is_overbooked(hub: Hub, classes: [Class], person: Size, week: Int) {
  require keeps_rules(hub, classes) and person < hub.people.size
  claim staffing.class_hours(classes, person, week) <= hours_after_leave(hub.people[person], week)

  if any class in classes {
    class.first_week <= week < class.first_week + class.course.weeks
  } {
    prove leaves_minimum_intact(hub, classes, week)
  }
}

// Whether the week is no further under its minimum than it would be with no class running.
pub fn spares_minimum(hub: Hub, classes: [Class], week: Int) -> Bool {
  claim if result { leaves_minimum_intact(hub, classes, week) }

  rota = staffing.week_rota(hub, classes, week, :minimum)
  if rota.is_complete() {
    prove rota.unanswered() == 0  // No rota could do better, with or without the classes.
    return true
  }

  // This settles most refusals without a second rota.
  if is_anyone_missed(rota, hub, classes, week) { return false }
  without = staffing.week_rota(hub, staffing.finished_by(classes, week), week, :minimum)
  prove is_class_free(without, rota, hub, week)
  prove every other: Rota {
    if is_class_free(other, rota, hub, week) {
      other.needs == without.needs and other.offers == without.offers
    }
  }

  rota.shortfall() <= without.shortfall()
}

// Whether the rota leaves a call short that an agent who's in class could take.
fn is_anyone_missed(rota: Rota, hub: Hub, classes: [Class], week: Int) -> Bool {
  claim if not result and rota.offers.size == hub.people.size {
    misses_nobody(rota, hub, classes, week)
  }

  for number, person in hub.people {
    is_in_class = classes.any(class => class.runs_in(week) and class.involves(number))
    if not person.is_agent or not is_in_class { continue }
    for call, can_take in rota.offers[number].can_take {
      if can_take and rota.missing(call) > 0 { return true }
    }
  }

  false
}
