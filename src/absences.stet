// Tries each agent's absence against an ordinary week.
import ./bottlenecks { Bottleneck }
import ./cover
import ./hub { Hub, Level }
import ./rota { Rota }
import ./staffing { Class, finished_by, is_ordinary }

// Hours of calls that go unanswered, out of the minimum and out of the full demand. The minimum
// comes first in the order, as it matters more.
pub data Gap { minimum: Int = 0, full: Int = 0 }
pub Gap is Ordered

pub fn Gap.add(edit self, level: Level, hours: Int) {
  match level {
    :minimum => @minimum += hours
    :full => @full += hours
  }
}

// However the hours are shared out with everyone in, the others could leave no more calls
// unanswered without this agent.
pub spec fn can_spare(hub: Hub, classes: [Class], level: Level, agent: Size) -> Bool {
  every with_agent: Rota {
    if is_ordinary(with_agent, hub, classes, level, none) {
      any without: Rota {
        is_ordinary(without, hub, classes, level, agent)
          and without.unanswered() <= with_agent.unanswered()
      }
    }
  }
}

// That goes for the minimum and for the full demand.
pub spec fn can_absorb(hub: Hub, classes: [Class], agent: Size) -> Bool {
  can_spare(hub, classes, :minimum, agent) and can_spare(hub, classes, :full, agent)
}

// Some way to share out an ordinary week leaves just these hours unanswered, and none leaves fewer.
spec fn is_least_gap(hours: Int, hub: Hub, classes: [Class], level: Level, away: Size?) -> Bool {
  (any rota: Rota {
    is_ordinary(rota, hub, classes, level, away) and rota.unanswered() == hours
  })
    and every rota: Rota {
      if is_ordinary(rota, hub, classes, level, away) { hours <= rota.unanswered() }
    }
}

// The outlook has the true gaps of a week after these classes, with nobody away or with any agent.
pub spec fn is_outlook(outlook: Outlook, hub: Hub, classes: [Class]) -> Bool {
  every level: Level { has_level(outlook, hub, classes, level, hub.people.size) }
}

spec fn has_level(outlook: Outlook, hub: Hub, classes: [Class], level: Level, end: Int) -> Bool {
  is_least_gap(outlook.noted(none, level), hub, classes, level, none) and every agent: Size {
    if agent < end and agent < hub.people.size and hub.people[agent].is_agent {
      is_least_gap(outlook.noted(agent, level), hub, classes, level, agent)
    }
  }
}

// A week that falls short, with one agent away or with nobody away. An Outlook has these for an
// ordinary week, and ShortWeeks for the plan's own.
pub type Shortage {
  pub readonly away: Size?,
  pub readonly level: Level,
  pub readonly rota: Rota,
  pub readonly bottlenecks: List<Bottleneck>,
  pub readonly bottleneck_of: List<Size?>,  // by call
  pub readonly spare_hours: List<Int>,  // by person: the most that they could give to a bottleneck
}
  claim bottlenecks.leave_none_out(@bottlenecks, @rota)

pub fn Shortage.new(away: Size?, level: Level, take rota: Rota) -> Shortage {
  proved require rota.is_best()
  claim result.away == away and result.level == level and result.rota == rota

  found = bottlenecks.find(rota)
  var bottleneck_of = List<Size?>.filled(rota.needs.size, none)
  for at, bottleneck in found {
    for call in bottleneck.calls { bottleneck_of[call] = at }
  }

  // Someone who serves a bottleneck already could only help one by leaving another shorter.
  all_idle = rota.idle.sum()
  spare_hours = rota.offers.map(offer => {
    is_tied_up = found.any(bottleneck => bottleneck.calls.any(call => offer.can_take[call]))
    if is_tied_up { 0 } else { min(Int(offer.hours), all_idle) }
  })

  Shortage { away, level, rota, bottlenecks: found, bottleneck_of, spare_hours }
}

// Every way in which the hub can fall short, once some classes are over.
pub type Outlook { pub readonly shortages: List<Shortage> }

// The hours that the outlook says go unanswered.
pub spec fn Outlook.noted(self, away: Size?, level: Level) -> Int {
  @shortages.sum(shortage => {
    if shortage.away == away and shortage.level == level { shortage.rota.unanswered() } else { 0 }
  })
}

pub fn Outlook.new(hub: Hub, classes: [Class]) -> Outlook {
  claim is_outlook(result, hub, classes)
  claim every shortage in result.shortages {
    is_ordinary(shortage.rota, hub, classes, shortage.level, shortage.away)
  }

  var outlook = Outlook { shortages: [] }
  for done, level in Level.all {
    invariant every other: Level {
      if Int(other) < done {
        has_level(outlook, hub, classes, other, hub.people.size)
      } else {
        every away: Size? { outlook.noted(away, other) == 0 }
      }
    }

    // Without this, the second claim takes a long search.
    invariant every shortage in outlook.shortages {
      is_ordinary(shortage.rota, hub, classes, shortage.level, shortage.away)
    }

    spec before = outlook
    everyone = staffing.ordinary_rota(hub, classes, level)
    proof best_is_least(everyone, hub, classes, level, none)  // as for each absence below
    outlook.note(none, level, everyone)
    for number, person in hub.people {
      invariant has_level(outlook, hub, classes, level, number)
      invariant every later: Size {
        if later >= number { outlook.noted(later, level) == 0 }
      }

      invariant every other: Level {
        every away: Size? {
          other == level or outlook.noted(away, other) == before.noted(away, other)
        }
      }

      // Without this, the second claim takes a long search.
      invariant every shortage in outlook.shortages {
        is_ordinary(shortage.rota, hub, classes, shortage.level, shortage.away)
      }

      if not person.is_agent { continue }
      var rota = copy everyone
      rota.send_away(number)
      cover.fill(edit rota)
      proof best_is_least(rota, hub, classes, level, number)
      outlook.note(number, level, rota)
    }
  }

  outlook
}

// Where the hub stands from the start of a week.
pub fn outlook_from(hub: Hub, classes: [Class], week: Int) -> Outlook {
  claim is_outlook(result, hub, finished_by(classes, week))

  Outlook(hub, finished_by(classes, week))
}

proof fn best_is_least(rota: Rota, hub: Hub, classes: [Class], level: Level, away: Size?) {
  require is_ordinary(rota, hub, classes, level, away) and rota.is_best()
  claim is_least_gap(rota.unanswered(), hub, classes, level, away)

  prove every other: Rota {
    if is_ordinary(other, hub, classes, level, away) {
      other.needs == rota.needs and other.offers == rota.offers
    }
  }
}

fn Outlook.note(edit self, away: Size?, level: Level, take rota: Rota) {
  proved require rota.is_best()
  claim every whose: Size? {
    every which: Level {
      added = if whose == away and which == level { rota.unanswered() } else { 0 }
      @noted(whose, which) == (old self).noted(whose, which) + added
    }
  }

  if not rota.is_complete() { @shortages.push(Shortage(away, level, rota)) }
}

pub fn Outlook.gap(self, away: Size?) -> Gap {
  claim result.minimum == @noted(away, :minimum) and result.full == @noted(away, :full)

  var gap = Gap {}
  for shortage in @shortages {
    if shortage.away == away { gap.add(shortage.level, shortage.rota.shortfall()) }
  }

  gap
}

// What an agent's absence adds to the gap that there is with everyone in. Otherwise one language
// that nobody speaks would make every absence look alike.
pub fn Outlook.cost_of_absence(self, agent: Size) -> Gap {
  claim result.minimum == @noted(agent, :minimum) - @noted(none, :minimum)
  claim result.full == @noted(agent, :full) - @noted(none, :full)

  (with_agent, without) = (@gap(none), @gap(agent))
  Gap { minimum: without.minimum - with_agent.minimum, full: without.full - with_agent.full }
}

pub fn Outlook.absorbs(self, agent: Size) -> Bool {
  cost = @cost_of_absence(agent)
  cost.minimum <= 0 and cost.full <= 0
}

pub fn Outlook.keeps_minimum_without(self, agent: Size) -> Bool {
  @cost_of_absence(agent).minimum <= 0
}

// Rule 5 of NOTES.md.
pub proof fn absorbs_just_what_it_can(outlook: Outlook, hub: Hub, classes: [Class], agent: Size) {
  require is_outlook(outlook, hub, classes)
  require agent < hub.people.size and hub.people[agent].is_agent
  claim outlook.absorbs(agent) == can_absorb(hub, classes, agent)
  claim outlook.keeps_minimum_without(agent) == can_spare(hub, classes, :minimum, agent)

  prove has_level(outlook, hub, classes, :minimum, hub.people.size)
  prove has_level(outlook, hub, classes, :full, hub.people.size)
}

// With everyone in or any one agent away, an ordinary week after these classes can leave as few
// hours unanswered as any after the others. That goes for the minimum and for the full demand.
pub spec fn covers_as_well(hub: Hub, classes: [Class], others: [Class]) -> Bool {
  every level: Level {
    covers_one_as_well(hub, classes, others, level, none) and every agent: Size {
      if agent < hub.people.size and hub.people[agent].is_agent {
        covers_one_as_well(hub, classes, others, level, agent)
      }
    }
  }
}

spec fn covers_one_as_well(
  hub: Hub,
  classes: [Class],
  others: [Class],
  level: Level,
  away: Size?,
) -> Bool {
  every other: Rota {
    if is_ordinary(other, hub, others, level, away) {
      any rota: Rota {
        is_ordinary(rota, hub, classes, level, away) and rota.unanswered() <= other.unanswered()
      }
    }
  }
}

pub fn is_covered_as_well(hub: Hub, classes: [Class], others: [Class]) -> Bool {
  claim if result { covers_as_well(hub, classes, others) }

  (outlook, other) = (Outlook(hub, classes), Outlook(hub, others))
  outlook.is_no_shorter(other, none)
    and every agent in 0..hub.people.size { outlook.is_no_shorter(other, Size(agent)) }
}

fn Outlook.is_no_shorter(self, other: Outlook, away: Size?) -> Bool {
  claim result == every level: Level { @noted(away, level) <= other.noted(away, level) }

  (gap, other_gap) = (@gap(away), other.gap(away))
  gap.minimum <= other_gap.minimum and gap.full <= other_gap.full
}

// The sum of the gaps, which the planner tries to bring down to nothing.
pub fn Outlook.risk(self) -> Gap {
  var risk = Gap {}
  for shortage in @shortages { risk.add(shortage.level, shortage.rota.shortfall()) }
  risk
}

// The calls that are to blame for any of the gaps.
pub fn Outlook.short_calls(self) -> Set<Size> {
  var calls = Set<Size>()
  for shortage in @shortages {
    for bottleneck in shortage.bottlenecks { calls.extend(bottleneck.calls) }
  }

  calls
}

// How far the risk would fall if an agent could take these calls too.
pub fn Outlook.relief(self, agent: Size, new_calls: [Size]) -> Gap {
  var relief = Gap {}
  for shortage in @shortages {
    relief.add(shortage.level, shortage.relief(agent, new_calls))
  }

  relief
}

pub fn Shortage.relief(self, agent: Size, new_calls: [Size]) -> Int {
  if @most_relief(agent, new_calls) == 0 { return 0 }
  var rota = copy @rota
  for call in new_calls { rota.allow(agent, call) }
  cover.fill(edit rota)
  @rota.shortfall() - rota.shortfall()
}

// An upper bound on `relief`, which is much quicker to find.
pub fn Outlook.most_relief(self, agent: Size, new_calls: [Size]) -> Gap {
  var most = Gap {}
  for shortage in @shortages {
    most.add(shortage.level, shortage.most_relief(agent, new_calls))
  }

  most
}

fn Shortage.most_relief(self, agent: Size, new_calls: [Size]) -> Int {
  if @spare_hours[agent] == 0 { return 0 }
  var in_reach = 0
  for at, call in new_calls {
    bottleneck = @bottleneck_of[call] else continue
    is_counted = new_calls[..at].any(earlier => @bottleneck_of[earlier] == bottleneck)
    if not is_counted { in_reach += @bottlenecks[bottleneck].shortfall }
  }

  min(in_reach, @spare_hours[agent])
}
