import ./fixtures { anouk, bram, class_of, leave_in, peak_in, small_hub }
import ./model
import ./planner

test "a class can start once the minimum and leave spare its people, to the hour" {
  var hub = small_hub()
  hub.people[bram].leave = [leave_in(3)]
  hub.calls[0].special_weeks = [peak_in(1, 31), peak_in(4, 30)]
  var spare = SpareTime()
  expect spare.first_start(hub, [], [bram], hub.courses[0], 0, 10) == 0
  expect spare.first_start(hub, [], [anouk], hub.courses[0], 0, 10) == 2
  expect spare.first_start(hub, [], [anouk, bram], hub.courses[0], 0, 6) == 4
  expect spare.first_start(hub, [], [anouk, bram], hub.courses[0], 0, 5) is none
}

test "someone has the hours for a week exactly when the model can spare them" (seed: u64) {
  hub = model.each_hub(seed)
  classes = planner.plan_ordinary(hub).classes
  course = Course { ..hub.courses[0], weeks: 1 }
  var spare = SpareTime()
  for person in 0..hub.people.size {
    for week in 0..hub.week_count {
      more = classes + [class_of(course, week, person, [])]
      can_spare = model.hours_left(hub, more, person, week) >= 0
        and model.week_gap(hub, more, week).0 == model.week_gap(hub, classes, week).0
      expect (spare.last_busy_week(hub, classes, [person], course, week) is none) == can_spare
    }
  }
}
