import ./fixtures { anouk, billing, bram, class_of, leave_in, peak_in, small_hub }
import ./model

test "a skill counts from the week after its class ends" {
  hub = small_hub()
  classes = [class_of(hub.courses[0], 1, anouk, [bram])]
  expect not skills_in(hub, classes, bram, 2).has(billing)
  expect skills_in(hub, classes, bram, 3).has(billing)
  expect not week_rota(hub, classes, 2, :full).offers[bram].can_take[0]
  expect week_rota(hub, classes, 3, :full).offers[bram].can_take[0]
}

test "a class takes its teacher and trainees off the phones while it runs" {
  hub = small_hub()
  classes = [class_of(hub.courses[0], 1, anouk, [bram])]
  hours =
    [0, 1, 2, 3].map(week => week_rota(hub, classes, week, :full).offers.map(offer => offer.hours))
  expect hours == [[40, 40, 40, 40], [30, 30, 40, 40], [30, 30, 40, 40], [40, 40, 40, 40]]
}

test "leave and peaks count in their own week, and not in an ordinary one" {
  var hub = small_hub()
  hub.people[anouk].leave = [leave_in(0)]
  hub.calls[0].special_weeks = [peak_in(1, 45)]
  expect [0, 1, 2].map(week => week_rota(hub, [], week, :minimum).shortfall()) == [20, 5, 0]
  expect week_rota(hub, [], 0, :full).shortfall() == 30
  expect ordinary_rota(hub, [], :full).is_complete()
}

test "a trainer takes no calls" {
  var hub = small_hub()
  hub.people[anouk].is_agent = false
  expect week_rota(hub, [], 0, :full).shortfall() == 30
  expect ordinary_rota(hub, [], :full).shortfall() == 30
}

test "every week's gap is the model's, with its leave and its special demand" (seed: u64) {
  hub = model.random_hub(seed)
  for week in 0..hub.week_count {
    minimum = week_rota(hub, [], week, :minimum).shortfall()
    expect (minimum, week_rota(hub, [], week, :full).shortfall()) == model.week_gap(hub, [], week)
  }
}

// Without this, the test above could pass on code that reads only the first of each.
test "the generated hubs often have several spells of leave, and several special runs" {
  hubs = List.filled_by(200, seed => model.random_hub(u64(seed)))
  expect hubs.count(hub => hub.people.any(person => person.leave.size > 1)) >= 100
  expect hubs.count(hub => hub.calls.any(call => call.special_weeks.size > 1)) >= 100
}
