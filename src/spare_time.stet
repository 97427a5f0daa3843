// The hours that each person could give to one more class. In a busy hub most people have none, and
// this shows that far sooner than trying each trainee with each teacher.
import ./bottlenecks
import ./cover
import ./hub { Course, Hub }
import ./rota { Rota }
import ./staffing { Class }
import ./week_absences

// Each answer is worked out when it's first needed, so every call has to pass the same classes.
pub type SpareTime {
  needed: Map<(Size, Int), Int>,  // the hours that the minimum needs, by person and week
  rotas: Map<Int, Rota>,          // for the minimum, by week
}
  claim every _, rota in @rotas { rota.is_best() }

pub fn SpareTime.new() -> SpareTime { SpareTime { needed: Map(), rotas: Map() } }

// Whether leave, classes and the week's minimum leave a person this many hours.
fn SpareTime.has_hours(
  edit self,
  hub: Hub,
  classes: [Class],
  person: Size,
  week: Int,
  hours: Int,
) -> Bool {
  left = staffing.free_hours(hub, classes, person, week) - hours
  if left < 0 { return false }
  if not @needed.has((person, week)) {
    rota = @rotas.get_or_insert_by(week, () => staffing.week_rota(hub, classes, week, :minimum))
    @needed[(person, week)] = week_absences.hours_lost(rota, person)
  }

  @needed[(person, week)] <= left
}

// The last week of a class in which one of these people couldn't be spared, even on their own.
pub fn SpareTime.last_busy_week(
  edit self,
  hub: Hub,
  classes: [Class],
  people: [Size],
  course: Course,
  first_week: Int,
) -> Int? {
  for week in reverse first_week..first_week + course.weeks {
    for person in people {
      if not @has_hours(hub, classes, person, week, course.hours) { return week }
    }
  }

  none
}

// The first week, from this one on, in which a class could start with no busy week and end in time.
pub fn SpareTime.first_start(
  edit self,
  hub: Hub,
  classes: [Class],
  people: [Size],
  course: Course,
  from: Int,
  latest_end: Int,
) -> Int? {
  var start = from
  while start + course.weeks <= latest_end {
    busy_week = @last_busy_week(hub, classes, people, course, start) else return start
    start = busy_week + 1
  }

  none
}

// The calls that are to blame for any week's hours under the minimum, with one of these people
// away. If others only learn to take different calls, the minimum needs these people just as much.
pub fn SpareTime.calls_that_need(
  edit self,
  hub: Hub,
  classes: [Class],
  people: [Size],
) -> Set<Size> {
  var calls = Set<Size>()
  for week in 0..hub.week_count {
    rota = @rotas.get_or_insert_by(week, () => staffing.week_rota(hub, classes, week, :minimum))
    for person in people {
      var without = copy rota
      without.send_away(person)
      cover.fill(edit without)
      for bottleneck in bottlenecks.find(without) { calls.extend(bottleneck.calls) }
    }
  }

  calls
}

// Frees most of the memory, and keeps the answers.
pub fn SpareTime.drop_rotas(edit self) { @rotas.clear() }
