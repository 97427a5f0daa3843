import ./fixtures { anouk, billing, bram, class_of, dirk, small_hub }

test "a seat that's given up takes no hours, but its skill still comes when it would have" {
  hub = small_hub()
  var classes: List<Class> = [class_of(hub.courses[0], 3, anouk, [bram, dirk])]
  give_up_seat(hub, edit classes, Step { trainee: bram, course: 0 })
  week = each(0..hub.week_count)
  expect staffing.free_hours(hub, classes, bram, week) == 40
  expect staffing.skills_in(hub, classes, bram, week).has(billing) == (week >= 5)
  expect without_placeholders(classes) == [class_of(hub.courses[0], 3, anouk, [dirk])]
}
