// Describes which demand depends on too few people, and which absences the hub can absorb.
import ./absences { Gap, Outlook, Shortage }
import ./bottlenecks { Bottleneck }
import ./hub { Hub }
import ./layout
import ./standings { Standings }

// A bottleneck, with its shortfall for each absence that causes it.
pub data Group {
  calls: List<Size>,
  agents: List<Size>,  // all who can take any of the calls
  shortfalls: List<(Size?, Int)>,
}

// The bottleneck is there with everyone in, or the absence adds to the gap and is of someone who
// could take one of its calls.
spec fn is_fragile(outlook: Outlook, shortage: Shortage, bottleneck: Bottleneck) -> Bool {
  away = shortage.away else return shortage.level is :full
  shortage.level is :full
    and outlook.noted(away, :full) > outlook.noted(none, :full)
    and can_help(shortage, away, bottleneck)
}

spec fn can_help(shortage: Shortage, person: Size, bottleneck: Bottleneck) -> Bool {
  offer = shortage.rota.offers.get(person) else return false
  any call in bottleneck.calls { call < offer.can_take.size and offer.can_take[call] }
}

spec fn Group.lists(self, shortage: Shortage, bottleneck: Bottleneck) -> Bool {
  @calls == bottleneck.calls and @shortfalls.has((shortage.away, bottleneck.shortfall))
}

spec fn is_listed(
  groups: [Group],
  outlook: Outlook,
  shortage: Shortage,
  bottleneck: Bottleneck,
) -> Bool {
  not is_fragile(outlook, shortage, bottleneck)
    or any group in groups { group.lists(shortage, bottleneck) }
}

spec fn is_kept(
  groups: Map<List<Size>, Group>,
  outlook: Outlook,
  shortage: Shortage,
  bottleneck: Bottleneck,
) -> Bool {
  not is_fragile(outlook, shortage, bottleneck)
    or (groups.get(bottleneck.calls) is some(group) and group.lists(shortage, bottleneck))
}

// Returns the groups of demand that depend on too few people, the worst first.
pub fn fragile_groups(outlook: Outlook) -> List<Group> {
  claim every shortage in outlook.shortages {
    every bottleneck in shortage.bottlenecks { is_listed(result, outlook, shortage, bottleneck) }
  }

  var groups = Map<List<Size>, Group>()
  for done, shortage in outlook.shortages {
    if shortage.level is :minimum { continue }
    for at, bottleneck in shortage.bottlenecks {
      invariant every calls, group in groups { group.calls == calls }
      invariant every earlier in outlook.shortages[..done] {
        every other in earlier.bottlenecks { is_kept(groups, outlook, earlier, other) }
      }

      invariant every other in shortage.bottlenecks[..at] {
        is_kept(groups, outlook, shortage, other)
      }

      agents = agents_for(shortage, bottleneck)

      // A group that's short anyway turns up under everyone's absence.
      if shortage.away is some(away) and not is_to_blame(outlook, away, agents) { continue }
      new_group = Group { calls: bottleneck.calls, agents, shortfalls: [] }
      edit group = groups.get_or_insert(bottleneck.calls, new_group)
      group.shortfalls.push((shortage.away, bottleneck.shortfall))
    }
  }

  groups.values().sorted_by(group => -group.worst_shortfall())
}

fn agents_for(shortage: Shortage, bottleneck: Bottleneck) -> List<Size> {
  claim if shortage.away is some(away) and can_help(shortage, away, bottleneck) { result.has(away) }

  var agents = List<Size>()
  for person, offer in shortage.rota.offers {
    invariant if shortage.away is some(away)
        and away < person
        and can_help(shortage, away, bottleneck) {
      agents.has(away)
    }

    is_staff = offer.hours > 0 or shortage.away == person
    if is_staff and bottleneck.calls.any(call => offer.can_take[call]) { agents.push(person) }
  }

  agents
}

fn is_to_blame(outlook: Outlook, away: Size, agents: [Size]) -> Bool {
  agents.has(away) and outlook.cost_of_absence(away).full > 0
}

fn Group.worst_shortfall(self) -> Int {
  @shortfalls.map(((_, hours)) => hours).max() else panic("a group comes from a shortage")
}

pub fn names(hub: Hub, people: [Size]) -> List<Text> {
  people.map(person => copy hub.people[person].name)
}

pub fn describe_group(hub: Hub, group: Group) -> Text {
  title = group.calls.map(call => hub.call_name(call)).join(" + ")
  demand = group.calls.sum(call => Int(hub.calls[call].usual.full))
  supply = group.agents.sum(agent => Int(hub.people[agent].hours))
  takers = match group.agents {
    [] => "nobody can take it"
    [only] => "only {hub.people[only].name} can take it ({supply} h)"
    else => "{group.agents.size} agents can take it ({supply} h)"
  }

  var text = "  {title}: {demand} h a week, and {takers}\n"
  for hours, causes in group.shortfalls.group_by(((_, hours)) => hours) {
    absent = causes.filter_map(((away, _)) => away)
    cause = match absent.size {
      0 => "with everyone in"
      1 => "without"
      else => "without any one of"
    }

    text.add(layout.list(4, "{hours} h short {cause}", names(hub, absent)))
  }

  text
}

pub fn describe_absences(hub: Hub, outlook: Outlook, indent: Size) -> Text {
  var text = ""
  if outlook.gap(none) != Gap {} {
    gap = describe_gap(outlook.gap(none))
    text.add("{" ".repeat(indent)}With everyone in, the hub is {gap}. Absences add to that.\n")
  }

  sorted = Standings(hub, outlook)
  var absorbed = names(hub, sorted.absorbed)
  if absorbed.is_empty() { absorbed.push("none") }
  text
    + layout.list(indent, "Absorbed:", absorbed)
    + list_costs(hub, outlook, indent, "Minimum cover only:", sorted.minimum_only)
    + list_costs(hub, outlook, indent, "Below the minimum:", sorted.below_minimum)
}

// With no agents, there's no line.
fn list_costs(hub: Hub, outlook: Outlook, indent: Size, label: Str, agents: [Size]) -> Text {
  costs = agents.map(agent => describe_cost(hub, agent, outlook.cost_of_absence(agent)))
  if costs.is_empty() { "" } else { layout.list(indent, label, costs) }
}

pub fn describe_cost(hub: Hub, agent: Size, cost: Gap) -> Text {
  name = hub.people[agent].name
  if cost.minimum > 0 { "{name} ({cost.minimum} h under)" } else { "{name} ({cost.full} h short)" }
}

fn describe_gap(gap: Gap) -> Text {
  under = if gap.minimum > 0 { ", and {gap.minimum} h under the minimum" } else { "" }
  "{gap.full} h short{under}"
}

pub fn report(hub: Hub, today: Outlook) -> Text {
  groups = fragile_groups(today)
  var text = "DEMAND THAT DEPENDS ON TOO FEW PEOPLE\n"
  if groups.is_empty() { text.add("  None.\n") }
  for group in groups { text.add(describe_group(hub, group)) }
  text
    + "\nABSENCES TODAY (one agent away for an ordinary week)\n"
    + describe_absences(hub, today, 2)
}
