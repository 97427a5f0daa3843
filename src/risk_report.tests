import ./fixtures { billing, call, dutch, german, returns, small_hub }

fn report_on(hub: Hub) -> List<Text> { report(hub, Outlook(hub, [])).lines().map(line => "{line}") }

test "groups are listed worst first, with the absences that cause them" {
  var hub = small_hub()
  hub.calls = [
    call(german, returns, 70, 30),
    call(german, billing, 20, 0),
    call(dutch, billing, 30, 20),
  ]
  expect report_on(hub) == [
    "DEMAND THAT DEPENDS ON TOO FEW PEOPLE",
    "  Dutch billing: 30 h a week, and only Anouk can take it (40 h)",
    "    30 h short without Anouk",
    "  German billing: 20 h a week, and only Carla can take it (40 h)",
    "    20 h short without Carla",
    "  German returns + German billing: 90 h a week, and 3 agents can take it (120 h)",
    "    10 h short without any one of Bram, Dirk",
    "",
    "ABSENCES TODAY (one agent away for an ordinary week)",
    "  Absorbed: none",
    "  Minimum cover only: Bram (10 h short), Carla (20 h short), Dirk (10 h short)",
    "  Below the minimum: Anouk (20 h under)",
  ]
}

test "a call that nobody can take is listed once" {
  var hub = small_hub()
  hub.people[fixtures.anouk].skills = [dutch]
  expect report_on(hub) == [
    "DEMAND THAT DEPENDS ON TOO FEW PEOPLE",
    "  Dutch billing: 30 h a week, and nobody can take it",
    "    30 h short with everyone in",
    "",
    "ABSENCES TODAY (one agent away for an ordinary week)",
    "  With everyone in, the hub is 30 h short, and 20 h under the minimum. Absences add to that.",
    "  Absorbed: Anouk, Bram, Carla, Dirk",
  ]
}
