import random
import ./fixtures { anouk, bram, carla, class_of, dirk, leave_in, peak_in, small_hub }
import ./hub { Leave, Study }
import ./model

test "a skill can be taught from the week after its course ends" {
  hub = small_hub()
  learns = class_of(hub.courses[0], 0, carla, [bram])
  teaches = class_of(hub.courses[0], 2, bram, [dirk])
  expect Calendar(hub, [teaches, learns]).classes == [learns, teaches]
  expect Calendar(hub, [learns, Class { ..teaches, first_week: 1 }]) fails :unqualified
  expect Calendar(hub, [teaches]) fails :unqualified
}

test "a prerequisite has to be finished first" {
  var hub = small_hub()
  hub.courses[1].prerequisites = [fixtures.billing]
  first = class_of(hub.courses[0], 0, carla, [dirk])
  expect Calendar(hub, [first, class_of(hub.courses[1], 2, bram, [dirk])]).classes.size == 2
  expect Calendar(hub, [first, class_of(hub.courses[1], 1, bram, [dirk])]) fails :unqualified
}

test "the teacher's hours count against the minimum, to the hour, in every week of the class" {
  var hub = small_hub()
  class = class_of(hub.courses[0], 0, anouk, [bram])
  hub.calls[0].special_weeks = [peak_in(each(0, 1), 30), peak_in(2, 99)]
  expect Calendar(hub, [class]).classes == [class]
  hub.calls[0].special_weeks[0].demand.minimum = 31
  expect Calendar(hub, [class]) fails :below_minimum
}

test "classes that fit one at a time may not fit together" {
  var hub = small_hub()
  hub.calls[1].special_weeks = [peak_in(1, 105)]
  classes = [bram, dirk].map(trainee => class_of(hub.courses[0], 0, anouk, [trainee]))
  expect Calendar(hub, [classes[each(0, 1)]]).classes.size == 1
  expect Calendar(hub, classes) fails :below_minimum
}

test "a class runs in a week that misses its minimum anyway, unless it adds an hour to that" {
  var hub = small_hub()
  class = class_of(hub.courses[0], 0, carla, [bram])
  hub.people[anouk].leave = [leave_in(0)]
  hub.calls[1].special_weeks = [peak_in(0, 100)]
  expect Calendar(hub, [class]).classes == [class]
  hub.calls[1].special_weeks = [peak_in(0, 101)]
  expect Calendar(hub, [class]) fails :below_minimum
}

test "a class can't take someone whose calls would fall to a colleague who's needed elsewhere" {
  var hub = small_hub()
  class = class_of(hub.courses[0], 0, anouk, [dirk])
  hub.calls.push(fixtures.call(fixtures.german, fixtures.billing, 50, 50))
  hub.calls[1].special_weeks = [peak_in(0, 70)]
  expect Calendar(hub, [class]).classes == [class]
  hub.calls[1].special_weeks = [peak_in(0, 71)]
  expect Calendar(hub, [class]) fails :below_minimum
}

test "a short week is judged with the skills that the plan has taught by then" {
  var hub = small_hub()
  hub.people[anouk].leave = [leave_in(2)]
  hub.calls[0].special_weeks = [peak_in(2, 31)]
  teaches = class_of(hub.courses[1], 2, bram, [dirk])
  learns = class_of(hub.courses[0], 1, carla, [bram])
  expect Calendar(hub, [learns, teaches]).classes.size == 2
  expect Calendar(hub, [Class { ..learns, first_week: 0 }, teaches]) fails :below_minimum
}

test "nobody is in class while on leave" {
  var hub = small_hub()
  hub.people[each(carla, bram)].leave = [leave_in(1)]
  expect Calendar(hub, [class_of(hub.courses[0], 0, carla, [bram])]) fails :overbooked
}

test "a class keeps to its course's teachers and seats, and to the plan's weeks" {
  hub = small_hub()
  course = hub.courses[0]
  class = each(
    class_of(hub.courses[1], 0, anouk, [carla]),
    class_of(course, 0, anouk, [bram, carla, dirk]),
    class_of(course, 0, anouk, [bram, bram]),
    class_of(course, 0, anouk, [anouk]),
    class_of(course, 0, anouk, []),
    class_of(course, 9, anouk, [bram]),
    class_of(fixtures.course("Other", fixtures.billing, 1, [anouk]), 0, anouk, [bram]),
  )
  expect Calendar(hub, [class]) fails :not_offered
}

test "a calendar is accepted exactly when the model allows it" (seed: u64) {
  expect_model_verdicts(model.each_hub(seed), seed)
}

test "a calendar whose classes compete for days is accepted exactly when the model allows it" (
  seed: u64,
) {
  var hub = model.with_days_off(model.random_hub(seed), seed)
  (hub.week_count, hub.calls) = (min(hub.week_count, 3), [])
  for edit course in hub.courses { (course.weeks, course.prerequisites) = (1, []) }
  expect_model_verdicts(hub, seed)
}

// Keeping the classes that pass builds up calendars in which classes depend on each other.
fn expect_model_verdicts(hub: Hub, seed: u64) {
  var rng = random.new(seed), classes = List<Class>()
  for _ in 0..30 {
    course = rng.choice(hub.courses) else break
    teacher = rng.choice(course.teachers) else continue
    trainees = List.filled_by(1 + rng.below(2), _ => Size(rng.below(hub.people.size)))
    proposed = classes + [class_of(course, rng.below(hub.week_count), teacher, trainees)]
    is_accepted = (Calendar(hub, proposed).classes.size == proposed.size) catch _ { false }
    expect is_accepted == model.is_allowed(hub, proposed)
    if is_accepted { classes = proposed }
  }
}

test "a trainer can't be a trainee" {
  var hub = small_hub()
  hub.people[dirk].is_agent = false
  expect Calendar(hub, [class_of(hub.courses[0], 0, anouk, [dirk])]) fails :not_offered
}

test "a class's hours have to fit in the days that its teacher and every trainee share" {
  var hub = small_hub()
  class = class_of(hub.courses[0], 0, anouk, [bram, dirk])
  hub.calls = []
  hub.people[bram].leave = [Leave { first_day: 7, last_day: 8 }]
  hub.people[each(anouk, dirk)].leave = [Leave { first_day: 11, last_day: 11 }]
  hub.people[dirk].hours = 25
  expect Calendar(hub, [class]).classes == [class]
  hub.people[dirk].hours = 24
  expect Calendar(hub, [class]) fails :overfilled_days
}

test "classes that can be held only on the same days have to fit in them together, unrounded" {
  var hub = small_hub()
  classes = [bram, dirk].map(trainee => class_of(hub.courses[0], 0, anouk, [trainee]))
  hub.calls = []
  hub.people[bram].leave = [Leave { first_day: 7, last_day: 8 }]
  hub.people[dirk].leave = [Leave { first_day: 7, last_day: each(8, 9) }]
  hub.people[anouk].hours = 34
  expect Calendar(hub, classes).classes == classes
  hub.people[anouk].hours = 33
  expect Calendar(hub, classes) fails :overfilled_days
}

test "a trainee's classes count together toward their limits, to the hour, and teaching doesn't" {
  var hub = small_hub()
  classes = [class_of(hub.courses[0], 0, anouk, [dirk]), class_of(hub.courses[1], 1, bram, [dirk])]
  hub.people[each(anouk, bram)].study = Study { weekly: 0, total: 0 }
  hub.people[dirk].study = Study { weekly: 20, total: 60 }
  expect Calendar(hub, classes).classes.size == 2
  hub.people[dirk].study = each(Study { weekly: 19 }, Study { total: 59 })
  expect Calendar(hub, classes) fails :over_limit
}
