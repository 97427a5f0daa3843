import ./fixtures {
  anouk, billing, bram, carla, class_of, course, dirk, dutch, german, returns, small_hub,
}

// Each route to Dutch billing, as text.
fn described(hub: Hub, agent: Size, classes: [Class] = []) -> List<Text> {
  as_text(hub, Routes(hub, classes).to_call(hub, agent, hub.calls[0]))
}

fn as_text(hub: Hub, routes: [Route]) -> List<Text> {
  routes.map(route => {
    route.steps
      .map(step => "{hub.people[step.trainee].name}: {hub.courses[step.course].name}")
      .join(", ")
  })
}

test "a route teaches just what's missing" {
  hub = small_hub()
  expect described(hub, anouk) == []
  expect described(hub, bram) == ["Bram: Billing"]
  expect described(hub, dirk) == ["Dirk: Dutch, Dirk: Billing"]
  expect described(hub, dirk, [class_of(hub.courses[0], 5, anouk, [dirk])]) == ["Dirk: Dutch"]
}

test "prerequisites come first, once each, by their shortest course" {
  var hub = small_hub()
  hub.people[dirk].skills = [german]
  for edit taught in hub.courses { taught.prerequisites = [returns] }
  hub.courses.append([course("Slow", returns, 3, [carla]), course("Quick", returns, 1, [carla])])
  expect described(hub, dirk) == ["Dirk: Quick, Dirk: Dutch, Dirk: Billing"]
}

test "a route has every prerequisite of a course" {
  var hub = small_hub()
  hub.people[dirk].skills = [billing]
  hub.courses[1].prerequisites = [german, returns]
  hub.courses.append([course("German", german, 1, [carla]), course("Returns", returns, 1, [carla])])
  expect described(hub, dirk) == ["Dirk: German, Dirk: Returns, Dirk: Dutch"]
}

test "a teacher who lacks the skill is trained first" {
  var hub = small_hub()
  hub.courses = [
    Course { ..course("Advanced", billing, 1, [anouk]), prerequisites: [dutch] },
    course("Basic", billing, 1, [bram]),
    course("Dutch", dutch, 4, [anouk]),
  ]
  expect described(hub, dirk)
    == ["Dirk: Dutch, Dirk: Advanced", "Dirk: Dutch, Bram: Advanced, Dirk: Basic"]
}

test "courses that require each other lead nowhere" {
  var hub = small_hub()
  hub.courses[0].prerequisites = [dutch]
  hub.courses[1].prerequisites = [billing]
  expect described(hub, dirk) == []
  expect described(hub, carla) == ["Carla: Dutch"]
}

test "a course needs a qualified teacher, an agent, and time for both" {
  var hub = small_hub()
  match each(0..5) {
    0 => hub.courses[1].teachers = [dirk]
    1 => hub.people[carla].is_agent = false
    2 => hub.people[carla].hours = 9
    3 => hub.people[bram].hours = 9
    else => hub.week_count = 3
  }

  expect described(hub, carla) == []
}

test "a detour leaves out what only the shortest way to a prerequisite needs" {
  var hub = small_hub()
  hub.people[dirk].skills = [dutch]
  hub.courses = [
    Course { ..course("Billing", billing, 1, [anouk]), prerequisites: [returns] },
    Course { ..course("Quick", returns, 1, [carla]), prerequisites: [german] },
    course("German", german, 1, [carla]),
    course("Slow", returns, 3, [carla]),
  ]
  expect described(hub, dirk) == ["Dirk: German, Dirk: Quick, Dirk: Billing"]
  detours = Routes(hub, []).detours_to_call(hub, dirk, hub.calls[0])
  expect as_text(hub, detours).has("Dirk: Slow, Dirk: Billing")
}

test "a detour trains one teacher, even if another would be quicker to train" {
  var hub = small_hub()
  hub.people[dirk].skills = [dutch]
  hub.people[carla].skills = [returns]
  hub.people[bram].skills = [german]
  hub.courses = [
    course("Basic", billing, 1, [bram, carla]),
    Course { ..course("Quick", billing, 1, [anouk]), prerequisites: [german] },
    Course { ..course("Slow", billing, 3, [anouk]), prerequisites: [returns] },
  ]
  expect described(hub, dirk) == ["Bram: Quick, Dirk: Basic"]
  routes = Routes(hub, [])
  detours = routes.to_teach(hub, 0).filter_map(start => routes.through(hub, dirk, 0, start))
  expect as_text(hub, detours).has("Carla: Slow, Dirk: Basic")
}

test "a course that's beyond a limit on study doesn't hide a longer one that isn't" {
  var hub = small_hub()
  hub.people[dirk].skills = [dutch]
  hub.people[dirk].study.weekly = 10
  hub.courses[0].prerequisites = [returns]
  hub.courses.push(Course { ..course("Quick", returns, 1, [carla]), hours: 11 })
  hub.courses.push(course("Slow", returns, 3, [carla]))
  expect described(hub, dirk) == ["Dirk: Slow, Dirk: Billing"]
}
