// These tests read each obstacle from the report that prints it.
import ./fixtures { anouk, billing, call, carla, dutch, german, peak_in, returns, small_hub }
import ./model
import ./planner
import ./printed { lines_from, report_on }

test "a group that's left fragile for want of dates says so" {
  var hub = small_hub()
  hub.week_count = 3
  hub.calls[0].special_weeks = [peak_in(1, 41)]
  hub.courses[0].teachers = [anouk]
  expect lines_from("TRAINING", hub)[1] == "  No classes."
  expect lines_from("AT THE END", hub) == [
    "AT THE END OF THE PLAN",
    "  Dutch billing: 30 h a week, and only Anouk can take it (40 h)",
    "    30 h short without Anouk",
    "    Training would help, but the planner found no dates with enough weeks, hours and minimum cover.",
    "  Weeks still under the minimum: 1 (1 h in all)",
  ]
}

test "training that limits on study rule out would still help, and any limit is mentioned" {
  var hub = small_hub()
  if each(false, true) {
    for edit person in hub.people { person.study = each(Study { weekly: 0 }, Study { total: 0 }) }
  } else {
    (hub.week_count, hub.people[anouk].study.total) = (1, 999)
  }

  expect lines_from("AT THE END", hub)[3]
    == "    Training would help, but the planner found none that fits the dates, cover and limits on study."
}

test "a group that no course can help says so" {
  var hub = small_hub()
  hub.courses = []
  expect lines_from("AT THE END", hub)[3]
    == "    No course on offer would bring in an agent who has hours to spare."
}

test "a course that's longer than the plan counts as wanting dates" {
  var hub = small_hub()
  hub.week_count = 1
  expect lines_from("AT THE END", hub)[3].starts_with("    Training would help, but the planner")
}

test "training isn't said to help a group if it would only help another with the same call" {
  var hub = small_hub()
  hub.week_count = 1
  hub.people[anouk].skills.push(returns)
  hub.people[carla].is_agent = false
  hub.calls = [
    call(dutch, billing, 20, 0),
    call(dutch, returns, 30, 0),
    call(german, returns, 40, 0),
  ]

  // Dirk could learn the Dutch calls, but German returns takes all his hours when Bram is away.
  lines = lines_from("AT THE END", hub)
  at = lines.find("    10 h short without Bram") else panic("Bram's absence is short")
  expect lines[at + 1] == "    No course on offer would bring in an agent who has hours to spare."
}

// The hub with every skill that anyone could reach, if there were dates for any number of classes.
fn with_all_training(hub: Hub, classes: [Class]) -> Hub {
  var trained = copy hub
  for class in classes {
    for trainee in class.trainees { trained.people[trainee].skills.push(class.course.skill) }
  }

  for _ in 0..hub.people.size * hub.skills.size {
    for course in hub.courses {
      has_teacher = course.teachers.any(teacher => {
        trained.people[teacher].skills.has(course.skill)
          and hub.people[teacher].hours >= course.hours
      })

      for edit person in trained.people {
        is_ready = course.prerequisites.all(skill => person.skills.has(skill))
        if has_teacher and is_ready and person.is_agent and person.hours >= course.hours {
          person.skills.push_unique(course.skill)
        }
      }
    }
  }

  trained
}

// Whether a gap that's listed under the group would shrink if the agent could take this call too.
fn would_relieve(hub: Hub, classes: [Class], group: Group, agent: Size, at: Size) -> Bool {
  var changed = copy hub
  new_skill = hub.skills.size
  (changed.calls[at].language, changed.calls[at].product) = (new_skill, new_skill)
  for taker in model.takers_of(hub, classes, [at]) + [agent] {
    changed.people[taker].skills.push(new_skill)
  }

  group.shortfalls.any(((away, _)) => {
    model.ordinary_gap(changed, classes, away).1 < model.ordinary_gap(hub, classes, away).1
  })
}

test "dates are blamed for a group exactly when some training would help it" (seed: u64) {
  expect_true_reasons(seed)
}

// Few generated hubs have these cases. If model.random_hub changes, look for other seeds.
test "training is no help if it's for one of the group's own agents, or frees no hours" {
  expect_true_reasons(each(12131223838385647445, 33))
}

fn expect_true_reasons(seed: u64) {
  var hub = model.random_hub(seed)
  hub.week_count = min(hub.week_count, 1 + Int(seed % 4))
  if each(false, true) { hub = model.with_limits(hub, seed) }
  plan = planner.plan(hub)
  trained = with_all_training(hub, plan.classes)
  reasons = printed.section(report_on(hub, plan), "AT THE END")
    .filter(line => line.starts_with("    ") and line.ends_with("."))
  groups = risk_report.fragile_groups(Outlook(hub, plan.classes))
  expect reasons.size == groups.size
  for at, group in groups {
    would_help = group.calls.any(kind => {
      model.takers_of(trained, [], [kind])
        .any(agent => { would_relieve(hub, plan.classes, group, agent, kind) })
    })

    expect reasons[at].contains("Training would help") == would_help
  }
}
