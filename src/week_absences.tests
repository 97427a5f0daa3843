import ./fixtures { anouk, bram, carla, class_of, dirk, leave_in, peak_in, small_hub }

// Those of the agents whom the week can't absorb, if an ordinary week could absorb them all.
fn unabsorbed(hub: Hub, classes: [Class], week: Int, take absorbed: List<Size>) -> List<Absence> {
  exceptions(hub, classes, week, Standings { absorbed })
}

test "a week absorbs an absence to the hour, and an absent teacher frees no trainee" {
  var hub = small_hub()
  classes = [class_of(hub.courses[0], 0, carla, [bram])]
  hub.calls[1].usual.full = 70
  expect unabsorbed(hub, classes, 0, [carla]) == []
  hub.calls[1].usual.full = 71
  expect unabsorbed(hub, classes, 0, [carla]) == [Absence { agent: carla, cost: Gap { full: 1 } }]
  expect unabsorbed(hub, classes, 2, [carla]) == []
}

test "a gap that the week has anyway isn't blamed on anyone, even an agent who's on leave" {
  var hub = small_hub()
  hub.people[anouk].leave = [leave_in(0)]
  expect unabsorbed(hub, [], 0, [anouk, dirk]) == []
  hub.calls[1].special_weeks = [peak_in(0, 83)]
  expect unabsorbed(hub, [], 0, [anouk, dirk])
    == [Absence { agent: dirk, cost: Gap { minimum: 3, full: 3 } }]
}
