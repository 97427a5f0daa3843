// Helpers and hubs that the tests of the planner and of its searches share.
import random
import ./fixtures { agent, anouk, billing, bram, call, carla, dutch, eva, leave_in, small_hub }
import ./hub { Hub, Leave }
import ./model
import ./planner { plan }

// Each class in a hub's plan, in words.
pub fn planned(hub: Hub) -> List<Text> {
  plan(hub).classes.map(class => {
    trainees = class.trainees.map(trainee => copy hub.people[trainee].name).join(" and ")
    "{class.course.name} for {trainees} in week {class.first_week}"
  })
}

// Dirk is the only one who could learn Dutch billing. Bram and Carla just teach.
pub fn hub_for_dirk() -> Hub {
  var hub = small_hub()
  for trainer in [bram, carla] { hub.people[trainer].is_agent = false }
  hub.calls = [call(dutch, billing, 30, 0)]
  hub
}

// An ordinary week needs no training, but Anouk and Eva are both on leave in weeks 4 and 5.
pub fn hub_with_leave() -> Hub {
  var hub = small_hub()
  hub.people.push(agent("Eva", [dutch, billing]))
  for away in [anouk, eva] { hub.people[away].leave = [leave_in(4), leave_in(5)] }
  hub
}

// Two part-timers can be trained. All the others are trainers, who leave early in the plan.
pub fn hard_to_book(seed: u64) -> Hub {
  var hub = model.random_hub(seed), rng = random.new(seed +% 1)
  hub.week_count = 4 + rng.below(3)
  for edit kind in hub.calls { kind.usual.minimum = 0 }
  for at in 0..hub.people.size {
    edit person = hub.people[at]
    (person.is_agent, person.hours) = (at < 2, 20)
    if person.is_agent {
      person.skills.truncate(rng.below(2))
    } else {
      person.skills.extend(hub.courses.map(taught => taught.skill))
      person.leave = [Leave { first_day: 7 * rng.below(4), last_day: 99 }]
    }
  }

  for edit taught in hub.courses {
    taught.teachers = [Size(rng.below(2)), Size(2 + rng.below(hub.people.size - 2))]
  }

  hub
}
