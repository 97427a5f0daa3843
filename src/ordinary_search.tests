import random
import ./fixtures {
  anouk, billing, bram, call, carla, course, dirk, dutch, german, returns, small_hub,
}
import ./hub { Course, Leave, Person }
import ./model
import ./model_search { hours_added, new_steps, paves_the_way, with_step }
import ./plans { hard_to_book, hub_for_dirk, planned }

test "the cheapest way to a second person is chosen" {
  expect planned(small_hub()) == ["Billing for Bram in week 0"]
}

test "a hub with no risk gets no classes" {
  var hub = small_hub()
  hub.people[bram].skills.push(billing)
  expect planned(hub) == []
}

test "a longer route is taken if the cheapest finds no dates" {
  var hub = small_hub()
  hub.people[bram].leave = [Leave { first_day: 0, last_day: 99 }]
  hub.courses[1].teachers = [anouk]
  expect planned(hub) == ["Dutch for Carla in week 0"]
}

test "someone with no hours to spare isn't trained" {
  var hub = small_hub()
  hub.calls.push(call(dutch, returns, 40, 30))
  hub.courses[1].prerequisites = [billing]
  hub.courses[0].prerequisites = [dutch]
  expect planned(hub) == ["Dutch for Carla in week 0"]
}

test "a language that nobody speaks is taught to two agents, by a trainer" {
  var hub = small_hub()
  hub.people[anouk].is_agent = false
  hub.people[bram].skills = [german, billing, returns]
  hub.calls = [call(dutch, billing, 20, 0), call(german, returns, 30, 30)]
  hub.courses[1].teachers = [anouk]
  expect planned(hub) == ["Dutch for Bram and Carla in week 0"]
}

test "the minimum cover gets the first dates" {
  var hub = small_hub()
  hub.people[carla].skills = [german, returns]
  hub.people[bram].skills = [dutch, german]
  hub.people[bram].hours = 15
  hub.people[dirk].skills = [german]
  hub.people[dirk].hours = 5
  hub.calls = [call(german, returns, 30, 0), call(dutch, billing, 5, 5)]
  hub.courses = [course("Returns", returns, 1, [carla]), course("Billing", billing, 3, [anouk])]
  expect planned(hub) == ["Billing for Bram in week 0", "Returns for Bram in week 3"]
}

test "a prerequisite is taken by a longer course if the shortest has no dates" {
  var hub = hub_for_dirk()
  hub.people[dirk].skills = [dutch]
  hub.people[bram].leave = [Leave { first_day: 0, last_day: 99 }]
  hub.courses[0].prerequisites = [returns]
  hub.courses.append([course("Quick", returns, 1, [bram]), course("Slow", returns, 3, [carla])])
  expect planned(hub) == ["Slow for Dirk in week 0", "Billing for Dirk in week 3"]
}

test "a longer course for a prerequisite comes before training that gives less for each hour" {
  var hub = small_hub()
  hub.people[bram].skills = [dutch]
  hub.people[dirk] = Person {
    ..hub.people[dirk],
    is_agent: false,
    leave: [Leave { first_day: 0, last_day: 99 }],
  }

  hub.calls.truncate(1)
  hub.courses = [
    Course { ..course("Billing", billing, 1, [anouk]), prerequisites: [returns] },
    course("Quick", returns, 1, [dirk]),
    course("Slow", returns, 2, [carla]),
    course("Dutch", dutch, 4, [anouk]),
  ]
  expect planned(hub) == ["Slow for Bram in week 0", "Billing for Bram in week 2"]
}

test "the product is learned before the language if only that order has dates" {
  var hub = hub_for_dirk()
  hub.people[dirk].hours = 15
  hub.people[carla].leave = [Leave { first_day: 14, last_day: 99 }]
  hub.courses[0].teachers = [carla]
  expect planned(hub) == ["Billing for Dirk in week 0", "Dutch for Dirk in week 2"]
}

// Each call takes all the hours of the one agent who can answer it, so it takes training to free
// them. One more agent is idle, and a school teaches every course.
fn busy_hub(seed: u64) -> Hub {
  var hub = model.random_hub(seed), rng = random.new(seed +% 1)
  (hub.week_count, hub.people) = (8, [])
  skills = List.filled_by(hub.skills.size, skill => Size(skill))
  hub.calls.truncate(3)
  for edit kind in hub.calls {
    kind = call(kind.language, kind.product, 20, 20)
    own = [kind.language, kind.product, skills[rng.below(skills.size)]]
    hub.people.push(Person { name: "busy", hours: 20, skills: copy own[..] })
  }

  hub.people.push(fixtures.agent("idle", [rng.below(skills.size)]))
  hub.people.push(Person { name: "school", hours: 40, skills, is_agent: false })
  for edit taught in hub.courses { taught.teachers = [hub.people.size - 1] }
  hub
}

test "at every choice for an ordinary week, no seat gives more cover for each hour" (seed: u64) {
  hub = if each(false, true) { busy_hub(seed) } else { model.each_hub(seed) }
  expect_most_cover_first(hub, in_pairs: false)
}

test "at every choice for an ordinary week, no two seats in a row give more cover for each hour" (
  seed: u64,
) {
  expect_most_cover_first(hard_to_book(seed), in_pairs: true)
}

test "an agent on long leave is only seated if no other training with dates is worth as much" (
  seed: u64,
) {
  var hub = busy_hub(seed)
  idle = hub.people.filter(person => person.name == "idle")
  hub.people.append(idle + idle + idle)  // so that there are ties
  expect_most_cover_first(model.with_long_leave(hub, seed), in_pairs: false)
}

fn expect_most_cover_first(hub: Hub, in_pairs: Bool) {
  var classes = List<Class>()
  while best_booking(hub, classes) is some(chosen) {
    best = model_rank(hub, classes, chosen.classes, chosen.classes)
    steps = new_steps(hub, classes)
    for first in steps {
      paved = with_step(hub, classes, first) else continue
      expect model_rank(hub, classes, paved, paved) <= best
      for second in steps.filter(step => in_pairs and paves_the_way(hub, first, step)) {
        more = with_step(hub, paved, second) else continue

        // A teacher's training counts as a cost, and their own new calls aren't counted.
        var own = copy classes
        for step in [first, second].filter(step => step.trainee == second.trainee) {
          own.push(fixtures.class_of(Course { ..hub.courses[step.course], weeks: 0 }, 0, 0, [
            step.trainee,
          ]))
        }

        expect model_rank(hub, classes, more, own) <= best
      }
    }

    classes = chosen.classes
  }
}

// The model's rank for what `after` adds: its cover for each hour in class, of the minimum and of
// the full demand, and then whether it seats nobody who's on long leave. The cover is `counted`'s.
fn model_rank(hub: Hub, before: [Class], after: [Class], counted: [Class]) -> (F64, F64, Bool) {
  (risk, left) = (model.risk(hub, before), model.risk(hub, counted))
  hours = F64(hours_added(before, after))
  seats_a_leaver = after.any(class => class.trainees.any(trainee => {
    is_new = not model.knows(hub, before, trainee, class.course.skill, hub.week_count)
    is_new and model.is_on_long_leave(hub, hub.people[trainee])
  }))

  (F64(risk.0 - left.0) / hours, F64(risk.1 - left.1) / hours, not seats_a_leaver)
}
