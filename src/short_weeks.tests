import random
import ./hub { Course }
import ./model

test "the hours that gains would save are the model's, and are within their bound" (seed: u64) {
  expect_true_savings(seed)
}

// Few generated hubs have this case. If model.short_hub changes, look for another seed.
test "the bound allows for one trainee freeing another" { expect_true_savings(2028) }

fn expect_true_savings(seed: u64) {
  hub = model.short_hub(seed)
  var rng = random.new(seed), gains = List<Gain>(), classes = List<Class>()
  for _ in 0..4 {
    (person, skill, week) = (rng.below(3), rng.below(hub.skills.size), rng.below(5))
    if model.knows(hub, classes, person, skill, hub.week_count) { continue }
    gains.push(Gain { person, skill, week })

    // A class of no weeks gives the skill and takes no hours.
    taught = Course { ..hub.courses[0], skill, weeks: 0 }
    classes.push(Class { course: taught, first_week: week, teacher: 0, trainees: [person] })
  }

  weeks = ShortWeeks(hub, [])
  saved = model.hours_under(hub, []) - model.hours_under(hub, classes)
  expect weeks.saved_by(weeks.openings(hub, gains)) == saved
  expect weeks.saved_with(hub, classes) == saved
  expect saved <= weeks.most_saved_by(weeks.openings(hub, gains))
}
