import ./drafts { Drafts }
import ./fixtures { anouk, billing, bram, carla, class_of, dirk, leave_in, peak_in, small_hub }
import ./hub { Leave }
import ./model
import ./routes { Route, Routes, Step }

fn route_of(steps: [(Size, Size)]) -> Route {
  Route { steps: steps.map(((trainee, course)) => Step { trainee, course }) }
}

fn book(hub: Hub, classes: [Class], route: Route) -> Booking? {
  var drafts = Drafts(hub, classes)
  drafts.book(route)
}

// Each class's first week, teacher and trainees.
fn booked(hub: Hub, steps: [(Size, Size)]) -> List<(Size, Size, List<Size>)>? {
  booking = try book(hub, [], route_of(steps))
  booking.classes.map(class => (class.first_week, class.teacher, copy class.trainees))
}

test "trainees share a class until its seats run out" {
  var hub = small_hub()
  expect booked(hub, [(bram, 0), (dirk, 0)]) == some([(0, anouk, [bram, dirk])])
  hub.courses[0].seats = 1
  expect booked(hub, [(bram, 0), (dirk, 0)]) == some([(0, anouk, [bram]), (0, carla, [dirk])])
}

test "a class waits for a peak and for leave to pass" {
  var hub = small_hub()
  hub.calls[1].special_weeks = [peak_in(1, 115)]
  hub.people[bram].leave = [leave_in(3)]
  expect booked(hub, [(bram, 0)]) == some([(4, anouk, [bram])])
  hub.week_count = 5
  expect booked(hub, [(bram, 0)]) is none
}

test "a long class avoids a peak in any one of its weeks" {
  var hub = small_hub()
  (hub.week_count, hub.courses[0].weeks) = (30, 12)
  week = each(0..12)
  hub.calls[1].special_weeks = [peak_in(week, 115)]
  expect book(hub, [], route_of([(bram, 0)]))?.end == week + 13
}

test "a class waits for its prerequisites" {
  var hub = small_hub()
  hub.courses[1].prerequisites = [billing]
  expect booked(hub, [(dirk, 0), (dirk, 1)]) == some([(0, anouk, [dirk]), (2, bram, [dirk])])
  expect book(hub, [], route_of([(dirk, 0), (dirk, 1)]))?.end == 6
}

test "a new teacher starts once their own course is over" {
  var hub = small_hub()
  hub.courses[1] = fixtures.course("Basic", billing, 1, [bram])
  expect booked(hub, [(bram, 0), (dirk, 1)]) == some([(0, anouk, [bram]), (2, bram, [dirk])])
}

test "a route is booked within the rules, on the earliest dates" (seed: u64) {
  hub = model.each_hub(seed)
  var classes = List<Class>()
  for agent in 0..hub.people.size {
    call = hub.calls.get(agent % 3) else continue
    routes = Routes(hub, classes).to_call(hub, agent, call)
    route = routes.first() else continue
    booking = book(hub, classes, route)
    if route.steps is [step] {
      course = hub.courses[step.course]
      latest_start = (booking?.end else hub.week_count + 1) - course.weeks
      for week in 0..latest_start {
        for teacher in course.teachers {
          expect not model.is_allowed(hub, classes + [class_of(course, week, teacher, [agent])])
        }
      }
    }

    classes = booking?.classes else continue
    expect model.is_allowed(hub, classes)
  }
}

test "the teacher is the one whom the phones miss least" {
  var hub = small_hub()
  hub.calls[0].usual.full = 35
  expect booked(hub, [(bram, 0)]) == some([(0, carla, [bram])])
}

test "a class waits for a week in which its teacher and trainee are at work together" {
  var hub = small_hub()
  hub.courses[0].teachers = [carla]
  hub.people[carla].leave = [Leave { first_day: 0, last_day: 2 }]
  hub.people[bram].leave = [Leave { first_day: 3, last_day: 4 }]
  expect booked(hub, [(bram, 0)]) == some([(1, carla, [bram])])
}

// Bram teaches Dirk, who's back in week 4. If Bram knew billing by then, that week's minimum would
// need 31 of his hours.
fn hub_where_bram_teaches() -> (Hub, Class) {
  var hub = small_hub()
  hub.people[anouk].leave = [leave_in(4)]
  hub.people[dirk].leave = [leave_in(3)]
  hub.calls[0].special_weeks = [peak_in(4, 31)]
  (hub, class_of(hub.courses[1], 4, bram, [dirk]))
}

test "a class doesn't end before a short week in which another class has its trainee" {
  (hub, teaches) = hub_where_bram_teaches()
  var classes = [teaches, class_of(hub.courses[0], 3, carla, [bram])].map(class => copy class)
  expect book(hub, [teaches], route_of([(bram, 0)]))?.classes == some(classes)
  expect not bring_forward(hub, edit classes)
}

test "a trainee takes no free seat that ends before a short week in which they're in class" {
  (hub, teaches) = hub_where_bram_teaches()
  with_free_seat = class_of(hub.courses[0], 0, anouk, [dirk])
  expect book(hub, [teaches, with_free_seat], route_of([(bram, 0)]))?.end == 5
}

test "a trainee's second course waits for their weekly limit, and has to fit in their total" {
  var hub = small_hub()
  hub.people[dirk].study.weekly = 19
  expect booked(hub, [(dirk, 0), (dirk, 1)]) == some([(0, anouk, [dirk]), (2, bram, [dirk])])
  hub.people[dirk].study.total = 59
  expect booked(hub, [(dirk, 0), (dirk, 1)]) is none
}

test "a route with a move is booked even if a later class counts on the skill" {
  var hub = small_hub()
  hub.courses.push(fixtures.course("Slow", billing, 5, [carla]))
  hub.courses.push(fixtures.course("German", fixtures.german, 1, [carla]))
  hub.people[bram].skills = [fixtures.dutch]
  hub.calls = [fixtures.call(fixtures.dutch, billing, 35, 35)]
  hub.courses[1].teachers = [anouk]

  // Anouk can only teach Dutch once Bram shares her calls.
  later = class_of(hub.courses[1], 5, anouk, [dirk])
  classes = [class_of(hub.courses[2], 0, carla, [bram]), later]
  expect book(hub, classes, route_of([(bram, 3), (bram, 0)]))?.classes == some([
    later,
    class_of(hub.courses[3], 0, carla, [bram]),
    class_of(hub.courses[0], 0, carla, [bram]),
  ])
  expect book(hub, classes, route_of([(bram, 2)])) is none
}
