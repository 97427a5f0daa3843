import ./fixtures { anouk, bram, call, carla, class_of, dirk, dutch, returns, small_hub }
import ./model

test "one person's absence leaves Dutch billing uncovered, until another is trained" {
  hub = small_hub()
  today = Outlook(hub, [])
  expect today.cost_of_absence(anouk) == Gap { minimum: 20, full: 30 }
  expect today.cost_of_absence(each(bram, carla, dirk)) == Gap {}
  expect today.risk() == Gap { minimum: 20, full: 30 }
  expect Outlook(hub, [class_of(hub.courses[0], 0, anouk, [bram])]).shortages.is_empty()
}

test "a second person who is already busy is no cover" {
  var hub = small_hub()
  hub.calls.push(call(dutch, returns, 35, 15))
  after = Outlook(hub, [class_of(hub.courses[0], 0, anouk, [bram])])
  expect after.cost_of_absence(anouk) == Gap { minimum: 0, full: 25 }
}

test "a gap that's there anyway isn't blamed on an absence" {
  var hub = small_hub()
  hub.calls[0] = call(dutch, fixtures.billing, 50, 20)
  outlook = Outlook(hub, [])
  expect outlook.gap(none) == Gap { full: 10 }
  expect outlook.cost_of_absence(dirk) == Gap {}
  expect outlook.cost_of_absence(anouk) == Gap { minimum: 20, full: 40 }
}

test "every absence's gap is the model's" (seed: u64) {
  hub = model.random_hub(seed)
  outlook = Outlook(hub, [])
  expect (outlook.gap(none).minimum, outlook.gap(none).full) == model.ordinary_gap(hub, [], none)
  for number, person in hub.people {
    if not person.is_agent { continue }
    gap = outlook.gap(number)
    expect (gap.minimum, gap.full) == model.ordinary_gap(hub, [], number)
  }
}

test "relief is the fall in risk that the skills bring, and is within its bound" (seed: u64) {
  hub = model.random_hub(seed)
  before = Outlook(hub, [])
  var trained = copy hub
  trained.people[0].skills.extend([seed % 2, 2 + seed % 3 % 2].map(skill => Size(skill)))
  can_take = staffing.calls_taken_with(hub.calls, trained.people[0].skills)
  calls = List.filled_by(hub.calls.size, call => Size(call)).filter(call => can_take[call])
  (was, now) = (before.risk(), Outlook(trained, []).risk())
  (relief, most) = (before.relief(0, calls), before.most_relief(0, calls))
  expect relief == Gap { minimum: was.minimum - now.minimum, full: was.full - now.full }
  expect relief.minimum <= most.minimum and relief.full <= most.full
}

test "an absence is absorbed to the hour" {
  var hub = small_hub()
  hub.calls[1].usual.full = 80
  expect Outlook(hub, []).absorbs(dirk)
  hub.calls[1].usual.full = 81
  expect not Outlook(hub, []).absorbs(dirk)
}
