import ./fixtures {
  anouk, billing, bram, carla, class_of, dirk, dutch, eva, femke, leave_in, peak_in, small_hub,
}
import ./hub { Leave, Study }
import ./model
import ./planner

// Each class's trainees, once the volunteers are in.
fn seated(hub: Hub, classes: [Class]) -> List<List<Size>> {
  fill_seats(hub, Calendar(hub, classes)).classes.map(class => copy class.trainees)
}

// Carla teaches Bram billing in the first two weeks, and Dirk would like the other seat.
fn hub_with_a_free_seat() -> (Hub, Class) {
  var hub = small_hub()
  hub.people[dirk].wants = [billing]
  (hub, class_of(hub.courses[0], 0, carla, [bram]))
}

test "a seat goes to the first agent in the file who wants the skill and lacks it" {
  var hub = small_hub()
  hub.people.append([fixtures.agent("Eva", [dutch]), fixtures.agent("Femke", [dutch])])
  for agent in [anouk, bram, carla, eva, femke] { hub.people[agent].wants = [billing] }
  hub.people[dirk].wants = [dutch]
  expect seated(hub, [class_of(hub.courses[0], 0, carla, [bram])]) == [[bram, eva]]
}

test "someone whom the plan trains later doesn't take an earlier seat" {
  (hub, class) = hub_with_a_free_seat()
  expect seated(hub, [class, class_of(hub.courses[0], 4, carla, [dirk])]) == [[bram], [dirk]]
}

test "a volunteer's first class can supply a prerequisite, once it's over" {
  var hub = small_hub()
  hub.courses[1].prerequisites = [billing]
  hub.people[dirk].wants = [dutch, billing]
  first = class_of(hub.courses[0], 0, anouk, [bram])
  second = class_of(hub.courses[1], 2, bram, [carla])
  expect seated(hub, [first, second]) == [[bram, dirk], [carla, dirk]]
  expect seated(hub, [first, Class { ..second, first_week: 1 }]) == [[bram, dirk], [carla]]
}

test "a class has to fit a volunteer's hours, leave and limits on study" {
  (roomy, class) = hub_with_a_free_seat()
  var hub = copy roomy
  (hub.people[dirk].hours, hub.people[dirk].study) = (10, Study { weekly: 10, total: 20 })
  expect seated(hub, [class]) == [[bram, dirk]]
  match each(0..3) {
    0 => hub.people[dirk].hours = 9
    1 => hub.people[dirk].leave = [Leave { first_day: 8, last_day: 8 }]
    else => hub.people[dirk].study = each(Study { weekly: 9 }, Study { total: 19 })
  }

  expect seated(hub, [class]) == [[bram]]
}

test "a volunteer's leave can't take days that another trainee needs" {
  (roomy, class) = hub_with_a_free_seat()
  var hub = copy roomy
  hub.people[dirk].leave = [Leave { first_day: 0, last_day: 2 }]
  hub.people[bram].hours = 25
  expect seated(hub, [class]) == [[bram, dirk]]
  hub.people[bram].hours = 24
  expect seated(hub, [class]) == [[bram]]
}

test "a volunteer takes no hour that the minimum needs" {
  (roomy, class) = hub_with_a_free_seat()
  var hub = copy roomy
  hub.calls[1].special_weeks = [peak_in(each(0, 1), 90)]
  expect seated(hub, [class]) == [[bram, dirk]]
  hub.calls[1].special_weeks[0].demand.minimum = 91
  expect seated(hub, [class]) == [[bram]]
}

test "a volunteer isn't given a skill that a short week would need while they're in class" {
  var hub = small_hub()
  hub.people[bram].wants = [billing]
  hub.people[anouk].leave = [leave_in(4)]
  classes = [class_of(hub.courses[0], 0, carla, [dirk]), class_of(hub.courses[1], 4, bram, [dirk])]
  hub.calls[0].special_weeks = [peak_in(4, 30)]
  expect seated(hub, classes) == [[dirk, bram], [dirk]]
  hub.calls[0].special_weeks = [peak_in(4, 31)]
  expect seated(hub, classes) == [[dirk], [dirk]]
}

test "the volunteers are the model's, and leave no week worse under its minimum" (seed: u64) {
  hub = model.with_wishes(model.each_hub(seed), seed)
  plan = if each(false, true) { planner.plan(hub) } else { planner.plan_ordinary(hub) }
  classes = fill_seats(hub, plan).classes
  expect classes == model.with_volunteers(hub, plan.classes)
  for week in 0..hub.week_count {
    expect model.week_gap(hub, classes, week).0 <= model.week_gap(hub, plan.classes, week).0
  }
}

test "neither the planner nor a volunteer overfills anyone's days" (seed: u64) {
  hub = model.with_wishes(model.with_days_off(model.random_hub(seed), seed), seed)
  plan = planner.plan(hub)
  expect model.is_allowed(hub, plan.classes)
  expect fill_seats(hub, plan).classes == model.with_volunteers(hub, plan.classes)
}

test "wishes don't change the planner's training, and with none it's left as it is" (seed: u64) {
  hub = model.each_hub(seed)
  plan = planner.plan(hub)
  expect planner.plan(model.with_wishes(hub, seed)).classes == plan.classes
  expect fill_seats(hub, plan).classes == plan.classes
}

// Without this, the tests above could pass with nobody seated.
test "the generated hubs often seat a volunteer" {
  hubs = List.filled_by(100, seed => model.with_wishes(model.short_hub(u64(seed)), u64(seed)))
  seating = hubs.count(hub => {
    plan = planner.plan(hub)
    fill_seats(hub, plan).classes != plan.classes
  })

  expect seating >= 20
}
