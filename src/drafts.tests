import random
import ./model
import ./planner
import ./routes { Routes }

test "a route gets the same dates, whatever was booked before it and by whatever ends" (seed: u64) {
  hub = model.each_hub(seed)
  classes = planner.plan_ordinary(hub).classes
  routes = Routes(hub, classes, has_moves: true)
  var rng = random.new(seed), shared = Drafts(hub, classes)
  for _ in 0..40 {
    call = rng.choice(hub.calls) else break
    ways = routes.detours_to_call(hub, rng.below(3), call)
    route = rng.choice(ways) else continue
    latest_ends = route.steps.map(_ => hub.week_count - rng.below(2) * rng.below(hub.week_count))
    var fresh = Drafts(hub, classes)
    expect shared.book(route, latest_ends) == fresh.book(route, latest_ends)
  }
}
