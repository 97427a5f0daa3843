// Tries each agent's absence against an ordinary week.
import ./bottlenecks { Bottleneck }
import ./cover
import ./hub { Hub, Level }
import ./rota { Rota }
import ./staffing { Class }

// Hours of calls that go unanswered, out of the minimum and out of the full demand. The minimum
// comes first in the order, as it matters more.
pub data Gap { minimum: Int = 0, full: Int = 0 }
pub Gap is Ordered

pub fn Gap.add(edit self, level: Level, hours: Int) {
  match level {
    :minimum => @minimum += hours
    :full => @full += hours
  }
}

// An ordinary week that falls short, with one agent away or with nobody away.
pub type Shortage {
  pub readonly away: Size?,
  pub readonly level: Level,
  pub readonly rota: Rota,
  pub readonly bottlenecks: List<Bottleneck>,
  bottleneck_of: List<Size?>,  // by call
  spare_hours: List<Int>,      // by person: the most that they could give to a bottleneck
}

fn Shortage.new(away: Size?, level: Level, take rota: Rota) -> Shortage {
  found = bottlenecks.find(rota)
  var bottleneck_of = List<Size?>.filled(rota.needs.size, none)
  for at, bottleneck in found {
    for call in bottleneck.calls { bottleneck_of[call] = at }
  }

  // Someone who serves a bottleneck already could only help one by leaving another shorter.
  all_idle = rota.idle.sum()
  spare_hours = rota.offers.map(offer => {
    is_tied_up = found.any(bottleneck => bottleneck.calls.any(call => offer.can_take[call]))
    if is_tied_up { 0 } else { min(Int(offer.hours), all_idle) }
  })

  Shortage { away, level, rota, bottlenecks: found, bottleneck_of, spare_hours }
}

// Every way in which the hub can fall short, once some classes are over.
pub type Outlook { pub readonly shortages: List<Shortage> }

pub fn Outlook.new(hub: Hub, classes: [Class]) -> Outlook {
  var outlook = Outlook { shortages: [] }
  for level in Level.all {
    everyone = staffing.ordinary_rota(hub, classes, level)
    outlook.note(none, level, everyone)
    for number, person in hub.people {
      if not person.is_agent { continue }
      var rota = copy everyone
      rota.send_away(number)
      cover.fill(edit rota)
      outlook.note(number, level, rota)
    }
  }

  outlook
}

fn Outlook.note(edit self, away: Size?, level: Level, take rota: Rota) {
  if not rota.is_complete() { @shortages.push(Shortage(away, level, rota)) }
}

pub fn Outlook.gap(self, away: Size?) -> Gap {
  var gap = Gap {}
  for shortage in @shortages {
    if shortage.away == away { gap.add(shortage.level, shortage.rota.shortfall()) }
  }

  gap
}

// What an agent's absence adds to the gap that there is with everyone in. Otherwise one language
// that nobody speaks would make every absence look alike.
pub fn Outlook.cost_of_absence(self, agent: Size) -> Gap {
  (with_agent, without) = (@gap(none), @gap(agent))
  Gap { minimum: without.minimum - with_agent.minimum, full: without.full - with_agent.full }
}

// The sum of the gaps, which the planner tries to bring down to nothing.
pub fn Outlook.risk(self) -> Gap {
  var risk = Gap {}
  for shortage in @shortages { risk.add(shortage.level, shortage.rota.shortfall()) }
  risk
}

// How far the risk would fall if an agent could take these calls too.
pub fn Outlook.relief(self, agent: Size, new_calls: [Size]) -> Gap {
  var relief = Gap {}
  for shortage in @shortages {
    if shortage.most_relief(agent, new_calls) == 0 { continue }
    var rota = copy shortage.rota
    for call in new_calls { rota.allow(agent, call) }
    cover.fill(edit rota)
    relief.add(shortage.level, shortage.rota.shortfall() - rota.shortfall())
  }

  relief
}

// An upper bound on `relief`, which is much quicker to find.
pub fn Outlook.most_relief(self, agent: Size, new_calls: [Size]) -> Gap {
  var most = Gap {}
  for shortage in @shortages {
    most.add(shortage.level, shortage.most_relief(agent, new_calls))
  }

  most
}

fn Shortage.most_relief(self, agent: Size, new_calls: [Size]) -> Int {
  if @spare_hours[agent] == 0 { return 0 }
  var in_reach = 0
  for at, call in new_calls {
    bottleneck = @bottleneck_of[call] else continue
    is_counted = new_calls[..at].any(earlier => @bottleneck_of[earlier] == bottleneck)
    if not is_counted { in_reach += @bottlenecks[bottleneck].shortfall }
  }

  min(in_reach, @spare_hours[agent])
}
