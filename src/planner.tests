import random
import ./fixtures {
  anouk, billing, bram, call, carla, course, dirk, dutch, eva, femke, german, leave_in, peak_in,
  returns, small_hub,
}
import ./hub { Course, Leave, Person, Study }
import ./model
import ./model_search { hours_added, new_steps, paves_the_way, with_step }
import ./plans { hard_to_book, hub_for_dirk, hub_with_leave, planned }

test "the cheapest way to a second person is chosen" {
  expect planned(small_hub()) == ["Billing for Bram in week 0"]
}

test "a hub with no risk gets no classes" {
  var hub = small_hub()
  hub.people[bram].skills.push(billing)
  expect planned(hub) == []
}

test "a longer route is taken if the cheapest finds no dates" {
  var hub = small_hub()
  hub.people[bram].leave = [Leave { first_day: 0, last_day: 99 }]
  hub.courses[1].teachers = [anouk]
  expect planned(hub) == ["Dutch for Carla in week 0"]
}

test "someone with no hours to spare isn't trained" {
  var hub = small_hub()
  hub.calls.push(call(dutch, returns, 40, 30))
  hub.courses[1].prerequisites = [billing]
  hub.courses[0].prerequisites = [dutch]
  expect planned(hub) == ["Dutch for Carla in week 0"]
}

test "a language that nobody speaks is taught to two agents, by a trainer" {
  var hub = small_hub()
  hub.people[anouk].is_agent = false
  hub.people[bram].skills = [german, billing, returns]
  hub.calls = [call(dutch, billing, 20, 0), call(german, returns, 30, 30)]
  hub.courses[1].teachers = [anouk]
  expect planned(hub) == ["Dutch for Bram and Carla in week 0"]
}

test "the minimum cover gets the first dates" {
  var hub = small_hub()
  hub.people[carla].skills = [german, returns]
  hub.people[bram].skills = [dutch, german]
  hub.people[bram].hours = 15
  hub.people[dirk].skills = [german]
  hub.people[dirk].hours = 5
  hub.calls = [call(german, returns, 30, 0), call(dutch, billing, 5, 5)]
  hub.courses = [course("Returns", returns, 1, [carla]), course("Billing", billing, 3, [anouk])]
  expect planned(hub) == ["Billing for Bram in week 0", "Returns for Bram in week 3"]
}

// What a plan is meant to lower: the risk and, unless it's for an ordinary week, the hours under
// the minimum.
fn harm(hub: Hub, classes: [Class], goal: Goal) -> ((Int, Int), Int) {
  (model.risk(hub, classes), if goal is :all_weeks { model.hours_under(hub, classes) } else { 0 })
}

fn classes_for(hub: Hub, goal: Goal) -> List<Class> {
  if goal is :all_weeks { plan(hub).classes } else { plan_ordinary(hub).classes }
}

test "a plan keeps the rules, and no one more class could lower its risk" (seed: u64) {
  expect_no_class_would_help(model.each_hub(seed))
}

// Few generated hubs need this. If model.random_hub changes, look for another seed.
test "a route that was passed over gets a fresh look before the planner stops" {
  expect_no_class_would_help(
    model.random_hub(each(11690711486862513975, 12137442482701973227, 245))
  )
}

fn expect_no_class_would_help(hub: Hub) {
  classes = classes_for(hub, each(Goal.all))
  expect model.is_allowed(hub, classes)
  risk = model.risk(hub, classes)
  for taught in hub.courses {
    for trainee in 0..hub.people.size {
      class = fixtures.class_of(taught, 0, 0, [trainee])
      if taught.weeks > hub.week_count or model.risk(hub, classes + [class]) == risk { continue }
      for first_week in 0..=hub.week_count - taught.weeks {
        for teacher in taught.teachers {
          expect not model.is_allowed(hub, classes + [Class { ..class, first_week, teacher }])
        }
      }
    }
  }
}

test "a quick, partial fix is dropped once a full one is booked" {
  var hub = small_hub()
  hub.people[bram] = fixtures.agent("Bram", [dutch])
  hub.people[bram].hours = 20
  hub.calls = [call(dutch, billing, 30, 0)]
  expect ordinary_search.best_booking(hub, [])?.classes
    == some([fixtures.class_of(hub.courses[0], 0, anouk, [bram])])
  expect planned(hub) == ["Dutch for Carla in week 0"]
}

test "without any one of its seats, a plan would do more harm or break a rule" (seed: u64) {
  expect_every_seat_is_needed(model.each_hub(seed))
}

// Few generated hubs need this. If model.random_hub changes, look for another seed.
test "a seat is dropped even if it's only needless once another has gone" {
  expect_every_seat_is_needed(model.random_hub(34359738381))
}

fn expect_every_seat_is_needed(hub: Hub) {
  goal = each(Goal.all)
  classes = classes_for(hub, goal)
  for at, class in classes {
    for trainee in class.trainees {
      var fewer = copy classes
      fewer[at].trainees.retain(other => other != trainee)
      fewer.retain(other => not other.trainees.is_empty())
      expect harm(hub, fewer, goal) > harm(hub, classes, goal) or not model.is_allowed(hub, fewer)
    }
  }
}

// Without this, the tests above could pass on empty plans.
test "the generated hubs often need training, and often several classes" {
  sizes = List.filled_by(200, seed => plan(model.random_hub(u64(seed))).classes.size)
  expect sizes.count(size => size >= 1) >= 120
  expect sizes.count(size => size >= 3) >= 40
}

test "the generated short hubs often have a class in a week that's under its minimum" {
  hubs = List.filled_by(100, seed => model.short_hub(u64(seed)))
  trained_through = hubs.count(hub => {
    classes = plan(hub).classes
    classes.any(class => model.week_gap(hub, classes, class.first_week).0 > 0)
  })

  expect trained_through >= 30
}

test "a class that waited for one that's dropped takes its dates" {
  var hub = small_hub()
  hub.people[bram] = fixtures.agent("Bram", [dutch])
  hub.people[bram].hours = 19
  hub.calls = [call(dutch, billing, 30, 0)]
  expect planned(hub) == ["Dutch for Carla in week 0"]
}

test "two classes on the same dates become one when a dropped seat makes room" {
  var hub = small_hub()
  hub.people[bram].hours = 15
  hub.people.push(fixtures.agent("Eva", [dutch]))
  hub.calls = [call(dutch, billing, 20, 0), call(german, billing, 20, 0)]
  hub.courses = [course("Billing", billing, 2, [anouk])]
  expect plan(hub).classes.map(class => class.trainees.sorted()) == [[dirk, eva]]
}

test "no class in a plan could start sooner, or be held with another on its dates" (seed: u64) {
  expect_earliest_dates(model.each_hub(seed))
}

// Few generated hubs need this. If model.random_hub changes, look for another seed.
test "a class is brought forward even if it only can be once another has moved" {
  expect_earliest_dates(model.random_hub(each(63, 103)))
}

fn expect_earliest_dates(hub: Hub) {
  classes = classes_for(hub, each(Goal.all))
  for at, class in classes {
    var others = copy classes
    _ = others.remove(at)
    for first_week in 0..class.first_week {
      for teacher in class.course.teachers {
        expect not model.is_allowed(hub, others + [Class { ..class, first_week, teacher }])
      }
    }

    for host, other in others {
      if other.course != class.course or other.first_week > class.first_week { continue }
      var merged = copy others
      merged[host].trainees.extend(class.trainees)
      expect not model.is_allowed(hub, merged)
    }
  }
}

test "a prerequisite is taken by a longer course if the shortest has no dates" {
  var hub = hub_for_dirk()
  hub.people[dirk].skills = [dutch]
  hub.people[bram].leave = [Leave { first_day: 0, last_day: 99 }]
  hub.courses[0].prerequisites = [returns]
  hub.courses.append([course("Quick", returns, 1, [bram]), course("Slow", returns, 3, [carla])])
  expect planned(hub) == ["Slow for Dirk in week 0", "Billing for Dirk in week 3"]
}

test "the product is learned before the language if only that order has dates" {
  var hub = hub_for_dirk()
  hub.people[dirk].hours = 15
  hub.people[carla].leave = [Leave { first_day: 14, last_day: 99 }]
  hub.courses[0].teachers = [carla]
  expect planned(hub) == ["Billing for Dirk in week 0", "Dutch for Dirk in week 2"]
}

test "a longer course for a prerequisite comes before training that gives less for each hour" {
  var hub = small_hub()
  hub.people[bram].skills = [dutch]
  hub.people[dirk] = Person {
    ..hub.people[dirk],
    is_agent: false,
    leave: [Leave { first_day: 0, last_day: 99 }],
  }

  hub.calls.truncate(1)
  hub.courses = [
    Course { ..course("Billing", billing, 1, [anouk]), prerequisites: [returns] },
    course("Quick", returns, 1, [dirk]),
    course("Slow", returns, 2, [carla]),
    course("Dutch", dutch, 4, [anouk]),
  ]
  expect planned(hub) == ["Slow for Bram in week 0", "Billing for Bram in week 2"]
}

fn expect_no_pair_would_help(hub: Hub) {
  classes = classes_for(hub, each(Goal.all))
  risk = model.risk(hub, classes)
  steps = new_steps(hub, classes)
  for second in steps {
    for first in steps.filter(step => paves_the_way(hub, step, second)) {
      var trained = copy hub
      for step in [first, second].filter(step => step.trainee == second.trainee) {
        trained.people[step.trainee].skills.push(hub.courses[step.course].skill)
      }

      if model.risk(trained, classes) == risk { continue }
      weeks = hub.courses[first.course].weeks
      for first_week in 0..=hub.week_count - weeks {
        for paved in model_search.ways_to_book(hub, classes, first, first_week) {
          expect with_step(hub, paved, second, from: first_week + weeks) is none
        }
      }
    }
  }
}

test "no class that paves the way for a second could lower a plan's risk" (seed: u64) {
  hub = hard_to_book(seed)
  expect_no_pair_would_help(if each(false, true) { model.with_limits(hub, seed) } else { hub })
}

test "a plan is never worse than the one for an ordinary week" (seed: u64) {
  hub = model.each_hub(seed)
  (classes, ordinary) = (plan(hub).classes, plan_ordinary(hub).classes)
  expect model.hours_under(hub, classes) <= model.hours_under(hub, ordinary)
  before = model.ordinary_gaps(hub, ordinary)
  for at, gap in model.ordinary_gaps(hub, classes) {
    expect gap.0 <= before[at].0 and gap.1 <= before[at].1
  }
}

// Each call takes all the hours of the one agent who can answer it, so it takes training to free
// them. One more agent is idle, and a school teaches every course.
fn busy_hub(seed: u64) -> Hub {
  var hub = model.random_hub(seed), rng = random.new(seed +% 1)
  (hub.week_count, hub.people) = (8, [])
  skills = List.filled_by(hub.skills.size, skill => Size(skill))
  hub.calls.truncate(3)
  for edit kind in hub.calls {
    kind = call(kind.language, kind.product, 20, 20)
    own = [kind.language, kind.product, skills[rng.below(skills.size)]]
    hub.people.push(Person { name: "busy", hours: 20, skills: copy own[..] })
  }

  hub.people.push(fixtures.agent("idle", [rng.below(skills.size)]))
  hub.people.push(Person { name: "school", hours: 40, skills, is_agent: false })
  for edit taught in hub.courses { taught.teachers = [hub.people.size - 1] }
  hub
}

// The model's rank for what `after` adds: its cover for each hour in class, of the minimum and of
// the full demand, and then whether it seats nobody who's on long leave. The cover is `counted`'s.
fn model_rank(hub: Hub, before: [Class], after: [Class], counted: [Class]) -> (F64, F64, Bool) {
  (risk, left) = (model.risk(hub, before), model.risk(hub, counted))
  hours = F64(hours_added(before, after))
  seats_a_leaver = after.any(class => class.trainees.any(trainee => {
    is_new = not model.knows(hub, before, trainee, class.course.skill, hub.week_count)
    is_new and model.is_on_long_leave(hub, hub.people[trainee])
  }))

  (F64(risk.0 - left.0) / hours, F64(risk.1 - left.1) / hours, not seats_a_leaver)
}

test "at every choice for an ordinary week, no seat gives more cover for each hour" (seed: u64) {
  hub = if each(false, true) { busy_hub(seed) } else { model.each_hub(seed) }
  expect_most_cover_first(hub, in_pairs: false)
}

test "at every choice for an ordinary week, no two seats in a row give more cover for each hour" (
  seed: u64,
) {
  expect_most_cover_first(hard_to_book(seed), in_pairs: true)
}

test "an agent on long leave is only seated if no other training with dates is worth as much" (
  seed: u64,
) {
  var hub = busy_hub(seed)
  idle = hub.people.filter(person => person.name == "idle")
  hub.people.append(idle + idle + idle)  // so that there are ties
  expect_most_cover_first(model.with_long_leave(hub, seed), in_pairs: false)
}

fn expect_most_cover_first(hub: Hub, in_pairs: Bool) {
  var classes = List<Class>()
  while ordinary_search.best_booking(hub, classes) is some(chosen) {
    best = model_rank(hub, classes, chosen.classes, chosen.classes)
    steps = new_steps(hub, classes)
    for first in steps {
      paved = with_step(hub, classes, first) else continue
      expect model_rank(hub, classes, paved, paved) <= best
      for second in steps.filter(step => in_pairs and paves_the_way(hub, first, step)) {
        more = with_step(hub, paved, second) else continue

        // A teacher's training counts as a cost, and their own new calls aren't counted.
        var own = copy classes
        for step in [first, second].filter(step => step.trainee == second.trainee) {
          own.push(fixtures.class_of(Course { ..hub.courses[step.course], weeks: 0 }, 0, 0, [
            step.trainee,
          ]))
        }

        expect model_rank(hub, classes, more, own) <= best
      }
    }

    classes = chosen.classes
  }
}
