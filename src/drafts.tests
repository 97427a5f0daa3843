import random
import ./fixtures { anouk, billing, bram, carla, dirk, dutch, returns, small_hub }
import ./model
import ./planner
import ./routes { Routes }

test "a route gets the same dates, whatever was booked before it and by whatever ends" (seed: u64) {
  hub = model.each_hub(seed)
  classes = planner.plan_ordinary(hub).classes
  routes = Routes(hub, classes, has_moves: true)
  var rng = random.new(seed), shared = Drafts(hub, classes)
  for _ in 0..40 {
    call = rng.choice(hub.calls) else break
    ways = routes.detours_to_call(hub, rng.below(3), call)
    route = rng.choice(ways) else continue
    latest_ends = route.steps.map(_ => hub.week_count - rng.below(2) * rng.below(hub.week_count))
    var fresh = Drafts(hub, classes)
    expect shared.book(route, latest_ends) == fresh.book(route, latest_ends)
  }
}

test "a step waits for a busy teacher unless an earlier one frees them" {
  var hub = small_hub()
  hub.people[dirk].skills = [returns]
  hub.calls = [fixtures.call(dutch, billing, 35, 35)]
  hub.courses = [
    fixtures.course("Billing", billing, 1, [carla]),
    fixtures.course("Dutch", dutch, 1, [anouk]),
  ]
  var drafts = Drafts(hub, [])
  then_dutch = Step { trainee: dirk, course: 1 }
  expect drafts.book(Route { steps: [Step { trainee: dirk, course: 0 }, then_dutch] }) is none
  expect drafts.book(Route { steps: [Step { trainee: bram, course: 0 }, then_dutch] })?.end == 2
}

test "no route that has dates is refused for its busy teachers" (seed: u64) {
  hub = model.short_hub(seed)
  classes = planner.plan_ordinary(hub).classes
  var rng = random.new(seed), drafts = Drafts(hub, classes)
  for _ in 0..60 {
    steps = List.filled_by(2, _ => Step {
      trainee: rng.below(hub.people.size),
      course: rng.below(hub.courses.size),
    })

    if steps[0].trainee == steps[1].trainee
        and hub.courses[steps[0].course].skill == hub.courses[steps[1].course].skill {
      continue
    }

    route = Route { steps }
    expect not drafts.waits_for_busy_teachers(route) or drafts.end_of(route) is none
  }
}
