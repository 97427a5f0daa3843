// These tests are of the finished plan: that it leaves nothing undone, has no needless seat, and
// has the earliest dates. Which training comes first is tested with each search.
import ./fixtures { anouk, billing, bram, call, course, dirk, dutch, eva, german, small_hub }
import ./model
import ./model_search { new_steps, paves_the_way, with_step }
import ./plans { hard_to_book, planned }

fn classes_for(hub: Hub, goal: Goal) -> List<Class> {
  if goal is :all_weeks { plan(hub).classes } else { plan_ordinary(hub).classes }
}

test "a plan keeps the rules, and no one more class could lower its risk" (seed: u64) {
  expect_no_class_would_help(model.each_hub(seed))
}

// Few generated hubs need this. If model.random_hub changes, look for another seed.
test "a route that was passed over gets a fresh look before the planner stops" {
  expect_no_class_would_help(
    model.random_hub(each(11690711486862513975, 12137442482701973227, 245))
  )
}

fn expect_no_class_would_help(hub: Hub) {
  classes = classes_for(hub, each(Goal.all))
  expect model.is_allowed(hub, classes)
  risk = model.risk(hub, classes)
  for taught in hub.courses {
    for trainee in 0..hub.people.size {
      class = fixtures.class_of(taught, 0, 0, [trainee])
      if taught.weeks > hub.week_count or model.risk(hub, classes + [class]) == risk { continue }
      for first_week in 0..=hub.week_count - taught.weeks {
        for teacher in taught.teachers {
          expect not model.is_allowed(hub, classes + [Class { ..class, first_week, teacher }])
        }
      }
    }
  }
}

test "no class that paves the way for a second could lower a plan's risk" (seed: u64) {
  hub = hard_to_book(seed)
  expect_no_pair_would_help(if each(false, true) { model.with_limits(hub, seed) } else { hub })
}

fn expect_no_pair_would_help(hub: Hub) {
  classes = classes_for(hub, each(Goal.all))
  risk = model.risk(hub, classes)
  steps = new_steps(hub, classes)
  for second in steps {
    for first in steps.filter(step => paves_the_way(hub, step, second)) {
      var trained = copy hub
      for step in [first, second].filter(step => step.trainee == second.trainee) {
        trained.people[step.trainee].skills.push(hub.courses[step.course].skill)
      }

      if model.risk(trained, classes) == risk { continue }
      weeks = hub.courses[first.course].weeks
      for first_week in 0..=hub.week_count - weeks {
        for paved in model_search.ways_to_book(hub, classes, first, first_week) {
          expect with_step(hub, paved, second, from: first_week + weeks) is none
        }
      }
    }
  }
}

test "a plan is never worse than the one for an ordinary week" (seed: u64) {
  hub = model.each_hub(seed)
  (classes, ordinary) = (plan(hub).classes, plan_ordinary(hub).classes)
  expect model.hours_under(hub, classes) <= model.hours_under(hub, ordinary)
  before = model.ordinary_gaps(hub, ordinary)
  for at, gap in model.ordinary_gaps(hub, classes) {
    expect gap.0 <= before[at].0 and gap.1 <= before[at].1
  }
}

test "a quick, partial fix is dropped once a full one is booked" {
  var hub = small_hub()
  hub.people[bram] = fixtures.agent("Bram", [dutch])
  hub.people[bram].hours = 20
  hub.calls = [call(dutch, billing, 30, 0)]
  expect ordinary_search.best_booking(hub, [])?.classes
    == some([fixtures.class_of(hub.courses[0], 0, anouk, [bram])])
  expect planned(hub) == ["Dutch for Carla in week 0"]
}

test "without any one of its seats, a plan would do more harm or break a rule" (seed: u64) {
  expect_every_seat_is_needed(model.each_hub(seed))
}

// Few generated hubs need this. If model.random_hub changes, look for another seed.
test "a seat is dropped even if it's only needless once another has gone" {
  expect_every_seat_is_needed(model.random_hub(34359738381))
}

fn expect_every_seat_is_needed(hub: Hub) {
  goal = each(Goal.all)
  classes = classes_for(hub, goal)
  for at, class in classes {
    for trainee in class.trainees {
      var fewer = copy classes
      fewer[at].trainees.retain(other => other != trainee)
      fewer.retain(other => not other.trainees.is_empty())
      expect harm(hub, fewer, goal) > harm(hub, classes, goal) or not model.is_allowed(hub, fewer)
    }
  }
}

// What a plan is meant to lower: the risk and, unless it's for an ordinary week, the hours under
// the minimum.
fn harm(hub: Hub, classes: [Class], goal: Goal) -> ((Int, Int), Int) {
  (model.risk(hub, classes), if goal is :all_weeks { model.hours_under(hub, classes) } else { 0 })
}

test "a class that waited for one that's dropped takes its dates" {
  var hub = small_hub()
  hub.people[bram] = fixtures.agent("Bram", [dutch])
  hub.people[bram].hours = 19
  hub.calls = [call(dutch, billing, 30, 0)]
  expect planned(hub) == ["Dutch for Carla in week 0"]
}

test "two classes on the same dates become one when a dropped seat makes room" {
  var hub = small_hub()
  hub.people[bram].hours = 15
  hub.people.push(fixtures.agent("Eva", [dutch]))
  hub.calls = [call(dutch, billing, 20, 0), call(german, billing, 20, 0)]
  hub.courses = [course("Billing", billing, 2, [anouk])]
  expect plan(hub).classes.map(class => class.trainees.sorted()) == [[dirk, eva]]
}

test "no class in a plan could start sooner, or be held with another on its dates" (seed: u64) {
  expect_earliest_dates(model.each_hub(seed))
}

// Few generated hubs need this. If model.random_hub changes, look for another seed.
test "a class is brought forward even if it only can be once another has moved" {
  expect_earliest_dates(model.random_hub(each(63, 103)))
}

fn expect_earliest_dates(hub: Hub) {
  classes = classes_for(hub, each(Goal.all))
  for at, class in classes {
    var others = copy classes
    _ = others.remove(at)
    for first_week in 0..class.first_week {
      for teacher in class.course.teachers {
        expect not model.is_allowed(hub, others + [Class { ..class, first_week, teacher }])
      }
    }

    for host, other in others {
      if other.course != class.course or other.first_week > class.first_week { continue }
      var merged = copy others
      merged[host].trainees.extend(class.trainees)
      expect not model.is_allowed(hub, merged)
    }
  }
}

// Without this, the tests above could pass on empty plans.
test "the generated hubs often need training, and often several classes" {
  sizes = List.filled_by(200, seed => plan(model.random_hub(u64(seed))).classes.size)
  expect sizes.count(size => size >= 1) >= 120
  expect sizes.count(size => size >= 3) >= 40
}

test "the generated short hubs often have a class in a week that's under its minimum" {
  hubs = List.filled_by(100, seed => model.short_hub(u64(seed)))
  trained_through = hubs.count(hub => {
    classes = plan(hub).classes
    classes.any(class => model.week_gap(hub, classes, class.first_week).0 > 0)
  })

  expect trained_through >= 30
}
