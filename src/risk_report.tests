import ./fixtures { billing, call, dutch, german, returns, small_hub }
import ./model
import ./printed

fn report_on(hub: Hub) -> List<Text> { report(hub, Outlook(hub, [])).lines().map(line => "{line}") }

test "groups are listed worst first, with the absences that cause them" {
  var hub = small_hub()
  hub.calls = [
    call(german, returns, 70, 30),
    call(german, billing, 20, 0),
    call(dutch, billing, 30, 20),
  ]
  expect report_on(hub) == [
    "DEMAND THAT DEPENDS ON TOO FEW PEOPLE",
    "  Dutch billing: 30 h a week, and only Anouk can take it (40 h)",
    "    30 h short without Anouk",
    "  German billing: 20 h a week, and only Carla can take it (40 h)",
    "    20 h short without Carla",
    "  German returns + German billing: 90 h a week, and 3 agents can take it (120 h)",
    "    10 h short without any one of Bram, Dirk",
    "",
    "ABSENCES TODAY (one agent away for an ordinary week)",
    "  Absorbed: none",
    "  Minimum cover only: Bram (10 h short), Carla (20 h short), Dirk (10 h short)",
    "  Below the minimum: Anouk (20 h under)",
  ]
}

test "a call that nobody can take is listed once" {
  var hub = small_hub()
  hub.people[fixtures.anouk].skills = [dutch]
  expect report_on(hub) == [
    "DEMAND THAT DEPENDS ON TOO FEW PEOPLE",
    "  Dutch billing: 30 h a week, and nobody can take it",
    "    30 h short with everyone in",
    "",
    "ABSENCES TODAY (one agent away for an ordinary week)",
    "  With everyone in, the hub is 30 h short, and 20 h under the minimum. Absences add to that.",
    "  Absorbed: Anouk, Bram, Carla, Dirk",
  ]
}

fn findings_on(hub: Hub) -> List<printed.Finding> {
  printed.findings_in(printed.section(report(hub, Outlook(hub, [])), "DEMAND"))
}

test "the groups that are printed are the model's, the worst first" (seed: u64) {
  hub = model.random_hub(seed)
  findings = findings_on(hub)
  expect findings.sorted() == printed.model_findings(hub, []).sorted()
  groups = findings.chunks_by(finding => finding.0[..])
  expect groups.map(group => group.map(finding => -finding.2).min() else 0).is_sorted()
}

// This doesn't depend on how the model draws its groups.
test "every absence that isn't absorbed is named under groups that add up to its cost" (seed: u64) {
  hub = model.random_hub(seed)
  findings = findings_on(hub)
  (_, anyway) = model.ordinary_gap(hub, [], none)
  expect findings.filter(finding => finding.1 == "everyone in").sum(finding => finding.2) == anyway
  for number, person in hub.people {
    (_, without) = model.ordinary_gap(hub, [], number)
    blamed = findings.filter(finding => finding.1 == person.name).sum(finding => finding.2)
    expect (blamed > 0) == (without > anyway)
    expect without - anyway <= blamed <= without
  }
}

// Without this, the tests above could pass on code that keeps only some of an absence's groups.
test "in the generated hubs, one absence often leaves three groups short" {
  hubs = List.filled_by(200, seed => model.random_hub(u64(seed)))
  with_three = hubs.count(hub => {
    findings_on(hub)
      .group_by(finding => copy finding.1)
      .any((cause, found) => { cause != "everyone in" and found.size >= 3 })
  })

  expect with_three >= 10
}

test "one absence can leave forty groups short" {
  var hub = small_hub()
  hub.calls = []
  for _ in 0..40 {
    hub.people[fixtures.anouk].skills.push(hub.skills.size)
    hub.calls.push(call(dutch, hub.skills.size, 1, 0))
    hub.skills.push("p{hub.skills.size}")
  }

  expect findings_on(hub) == List.filled_by(40, at => {
    ("Dutch p{at + 4}: 1 h a week, and only Anouk can take it (40 h)", copy hub.people[0].name, 1)
  })
}
