// These tests are of whole plans, in which someone has to be trained to teach.
import random
import ./fixtures {
  anouk, billing, bram, call, carla, course, dirk, dutch, eva, german, peak_in, returns, small_hub,
}
import ./hub { Course, Leave, Person }
import ./model
import ./model_search { new_steps, paves_the_way, with_step }
import ./planner { plan }
import ./plans { hard_to_book, hub_for_dirk, hub_with_leave, planned }
import ./staffing { Class }

test "a stand-in is trained to teach if the qualified teacher has no dates" {
  var hub = hub_for_dirk()
  hub.people[dirk].skills = [dutch]
  hub.people[bram] = fixtures.agent("Bram", [german])
  hub.people[carla].leave = [Leave { first_day: 0, last_day: 99 }]
  hub.courses = [
    course("Billing", billing, 2, [carla, bram]),
    Course { ..course("Billing in German", billing, 1, [anouk]), prerequisites: [german] },
  ]
  expect planned(hub) == ["Billing in German for Bram in week 0", "Billing for Dirk in week 1"]
}

test "a teacher is trained if the only one has no time for both halves of a call" {
  var hub = hub_for_dirk()
  (hub.week_count, hub.people[dirk].skills) = (5, [])
  hub.people[bram] = fixtures.agent("Bram", [german])
  hub.people[carla] = Person {
    name: "School",
    hours: 10,
    skills: [dutch, billing],
    is_agent: false,
  }

  hub.courses = [
    Course { ..course("Dutch from German", dutch, 1, [carla]), prerequisites: [german] },
    course("Dutch", dutch, 4, [bram, carla]),
    course("Billing", billing, 4, [carla]),
  ]
  hub.people[bram].study.total = 10
  expect planned(hub) == [
    "Dutch from German for Bram in week 0",
    "Dutch for Dirk in week 1",
    "Billing for Dirk in week 1",
  ]
}

test "a teacher is trained for the half of a call that the other half builds on" {
  var hub = hub_for_dirk()
  hub.people[dirk].skills = []
  hub.people[bram] = fixtures.agent("Bram", [german])
  hub.people[bram].study.total = 10
  hub.people[carla].skills = [dutch]
  hub.people[carla].leave = [Leave { first_day: 7, last_day: 99 }]
  hub.courses = [
    Course { ..course("Dutch from German", dutch, 1, [carla]), prerequisites: [german] },
    course("Dutch", dutch, 2, [carla, bram]),
    Course { ..course("Billing", billing, 1, [anouk]), prerequisites: [dutch] },
  ]
  expect planned(hub) == [
    "Dutch from German for Bram in week 0",
    "Dutch for Dirk in week 1",
    "Billing for Dirk in week 3",
  ]
}

test "a teacher is trained so that someone else can cover a peak" {
  var hub = hub_with_leave()
  hub.people[carla].is_agent = false
  hub.courses = [
    Course { ..course("In German", billing, 1, [carla]), prerequisites: [german] },
    course("Billing", billing, 2, [dirk]),
  ]
  hub.people[bram].skills = [dutch]
  hub.people[each(anouk, eva)].leave = []
  hub.calls = [call(dutch, billing, 30, 20)]
  hub.calls[0].special_weeks = [peak_in(4, 50)]
  expect planned(hub) == ["In German for Dirk in week 0", "Billing for Bram in week 1"]
}

test "an agent on long leave isn't trained to teach if another would do as well" {
  var hub = small_hub()
  hub.people[bram] = fixtures.agent("Bram", [german])
  hub.people[bram].leave = [Leave { first_day: 28, last_day: 99 }]
  hub.people[carla].skills = [german]
  hub.people[dirk].skills = [dutch]
  hub.calls.truncate(1)

  // Only Dirk can take Dutch billing, and only Bram or Carla can teach him either course.
  hub.people[anouk].skills.push(returns)
  hub.courses = [
    Course { ..course("Billing in German", billing, 1, [anouk]), prerequisites: [german] },
    Course { ..course("Returns in German", returns, 1, [anouk]), prerequisites: [german] },
    Course { ..course("Billing", billing, 1, [bram, carla]), prerequisites: [returns] },
    course("Returns", returns, 1, [bram, carla]),
  ]
  expect planned(hub) == [
    "Returns in German for Carla in week 0",
    "Billing in German for Carla in week 0",
    "Returns for Dirk in week 1",
    "Billing for Dirk in week 2",
  ]
}

// Every agent is listed as a teacher. The trainers soon leave, and one agent isn't back by then.
fn hub_that_needs_teachers(seed: u64) -> Hub {
  var hub = hard_to_book(seed), rng = random.new(seed +% 6)
  hub.people.push(Person { ..hub.people[1], skills: [rng.below(hub.skills.size)] })
  last = hub.people.size - 1
  hub.people[last].leave.push(Leave { first_day: 0, last_day: 7 * rng.below(3) + 4 })
  for edit taught in hub.courses {
    taught.weeks = min(taught.weeks, 2)
    taught.teachers = [0, 1, last, taught.teachers[1]]
  }

  for edit kind in hub.calls { kind.special_weeks = [peak_in(hub.week_count - 1, 30)] }
  hub
}

// The calendar with each pair of seats in which the first trainee teaches the second, on dates that
// no other teacher could have given.
fn with_new_teachers(hub: Hub, classes: [Class]) -> List<List<Class>> {
  var found = List<List<Class>>()
  steps = new_steps(hub, classes)
  for first in steps {
    paved = with_step(hub, classes, first) else continue
    for second in steps.filter(
      step => step.trainee != first.trainee and paves_the_way(hub, first, step)
    ) {
      more = with_step(hub, paved, second) else continue
      class = more.last_where(class => class.trainees.has(second.trainee)) else continue
      if class.teacher == first.trainee and with_step(hub, classes, second) is none {
        found.push(more)
      }
    }
  }

  found
}

test "an agent is trained to teach wherever that would lower the risk or the hours under" (
  seed: u64,
) {
  hub = hub_that_needs_teachers(seed)
  classes = plan(hub).classes
  for more in with_new_teachers(hub, classes) {
    expect model.risk(hub, more) == model.risk(hub, classes)
    expect model.hours_under(hub, more) == model.hours_under(hub, classes)
  }
}

// Without this, the test above could pass with no teacher ever trained.
test "the generated hubs that need teachers often get one" {
  taught = List.filled_by(100, seed => hub_that_needs_teachers(u64(seed))).count(hub => {
    plan(hub).classes.any(class => not hub.people[class.teacher].skills.has(class.course.skill))
  })

  expect taught >= 25
}
