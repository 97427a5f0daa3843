import ./fixtures {
  anouk, billing, bram, carla, course, dirk, dutch, femke, leave_in, peak_in, returns, small_hub,
}
import ./hub { Course, Leave, Study }
import ./model
import ./model_search { hours_added, new_steps, paves_the_way, with_step }
import ./planner { plan, plan_ordinary }
import ./plans { hard_to_book, hub_with_leave, planned }

test "someone is trained for booked leave, but only if it's under the minimum" {
  var hub = hub_with_leave()
  expect planned(hub) == ["Billing for Bram in week 0"]
  expect plan_ordinary(hub).classes == []
  hub.calls[0].usual.minimum = 0
  expect planned(hub) == []
}

test "hours saved are counted from the dates that a class really gets" {
  var hub = hub_with_leave()
  hub.people[bram].leave = [Leave { first_day: 0, last_day: 20 }]
  hub.courses[1].teachers = [anouk]

  // Bram's 20 h of billing would save 20 h, and Carla's Dutch saves 40 h.
  hub.courses[1].hours = 9
  expect best_booking(hub, [])?.classes
    == some([fixtures.class_of(hub.courses[1], 0, anouk, [carla])])
  hub.courses[1].hours = 11
  expect best_booking(hub, [])?.classes
    == some([fixtures.class_of(hub.courses[0], 3, carla, [bram])])
}

test "a prerequisite is taken by a course with more hours if only that ends in time" {
  var hub = hub_with_leave()
  hub.people[bram].skills = [dutch]
  hub.calls.truncate(1)
  hub.courses = [
    Course { ..hub.courses[0], prerequisites: [returns] },
    Course { ..course("Slow", returns, 4, [dirk]), hours: 1 },
    course("Quick", returns, 1, [dirk]),
  ]
  expect planned(hub) == ["Quick for Bram in week 0", "Billing for Bram in week 1"]
}

test "a trainee moves to an earlier class of their course before anyone else is trained" {
  var hub = hub_with_leave()
  hub.people.push(fixtures.agent("Femke", [dutch]))
  hub.people[dirk].leave = [Leave { first_day: 0, last_day: 41 }]
  shared = fixtures.class_of(hub.courses[0], 6, carla, [dirk, femke])
  expect best_booking(hub, [shared])?.classes.map(class => (class.first_week, copy class.trainees))
    == some([(6, [dirk]), (0, [femke])])
}

// Only Bram can be trained. An ordinary week needs him to learn billing, and the slow course is the
// cheaper, but Anouk is on leave before it's over.
fn hub_for_a_move() -> Hub {
  var hub = small_hub()
  for trainer in [carla, dirk] { hub.people[trainer].is_agent = false }
  hub.people[anouk].leave = [leave_in(4)]
  hub.people[bram].skills = [dutch]
  hub.calls.truncate(1)
  hub.courses = [
    Course { ..course("Slow", billing, 6, [carla]), hours: 3 },
    course("Quick", billing, 2, [carla]),
  ]
  hub
}

test "a move isn't made if it would save nothing, or break a limit" {
  var hub = hub_for_a_move()
  expect planned(hub) == ["Quick for Bram in week 0"]
  match each(0..3) {
    0 => hub.people[anouk].leave = [leave_in(each(1, 6))]
    1 => hub.people[bram].study.weekly = 9
    else => hub.people[bram].study.total = 19
  }

  expect planned(hub) == ["Slow for Bram in week 0"]
}

test "a slower seat is given up before the prerequisite of a quicker course is booked" {
  var hub = hub_for_a_move()
  hub.courses[1].prerequisites = [returns]
  hub.courses.push(course("Returns", returns, 1, [dirk]))
  hub.people[bram].study = Study { weekly: 10, total: 30 }
  expect plan_ordinary(hub).classes.map(class => copy class.course.name) == ["Slow"]
  expect planned(hub) == ["Returns for Bram in week 0", "Quick for Bram in week 1"]
}

test "a prerequisite moves to a quicker course so that the next class can start sooner" {
  var hub = hub_for_a_move()
  hub.courses[0].skill = returns
  hub.courses[1].skill = returns
  hub.courses.push(Course { ..course("Billing", billing, 2, [carla]), prerequisites: [returns] })
  expect planned(hub) == ["Quick for Bram in week 0", "Billing for Bram in week 2"]
}

test "no seat saves more for each hour in class than the training that's chosen" (seed: u64) {
  expect_best_first(model.each_hub(seed))
}

// Few generated hubs need this. If model.short_hub changes, look for another seed.
test "a route for the plan's weeks can gain worth from the booking of another" {
  expect_best_first(model.short_hub(514826310347570116))
}

fn expect_best_first(hub: Hub) {
  var classes = plan_ordinary(hub).classes
  while best_booking(hub, classes) is some(chosen) {
    under = model.hours_under(hub, classes)
    saved = under - model.hours_under(hub, chosen.classes)
    hours = hours_added(classes, chosen.classes)
    expect saved > 0
    for step in new_steps(hub, []) {
      more = with_step(hub, classes, step) else continue
      expect (under - model.hours_under(hub, more)) * hours <= saved * hours_added(classes, more)
    }

    classes = chosen.classes
  }
}

test "no one more seat or move could lower a plan's hours under the minimum" (seed: u64) {
  hub = model.each_hub(seed)
  classes = plan(hub).classes
  under = model.hours_under(hub, classes)
  for step in new_steps(hub, []) {
    more = with_step(hub, classes, step) else continue
    expect model.hours_under(hub, more) == under
  }
}

test "no two seats in a row could lower a plan's hours under the minimum" (seed: u64) {
  var hub = hard_to_book(seed)
  for edit kind in hub.calls { kind.special_weeks = [peak_in(hub.week_count - 1, 30)] }
  classes = plan(hub).classes
  under = model.hours_under(hub, classes)
  steps = new_steps(hub, [])
  for first in steps {
    paved = with_step(hub, classes, first) else continue
    for second in steps.filter(step => paves_the_way(hub, first, step)) {
      more = with_step(hub, paved, second) else continue
      expect model.hours_under(hub, more) == under
    }
  }
}

// Without this, the tests above could pass on plans that are just for an ordinary week.
test "the generated short hubs often get training for their own weeks" {
  hubs = List.filled_by(100, seed => model.short_hub(u64(seed)))
  improved = hubs.count(hub => {
    model.hours_under(hub, plan(hub).classes) < model.hours_under(hub, plan_ordinary(hub).classes)
  })

  expect improved >= 20
}
