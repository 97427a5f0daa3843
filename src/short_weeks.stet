// The plan's own weeks that are under their minimum, with their leave, peaks and classes.
import ./absences { Shortage }
import ./cover
import ./hub { Hub }
import ./routes { Route }
import ./staffing { Class }

// The hours that each week is under its minimum.
pub fn hours_under(hub: Hub, classes: [Class]) -> List<Int> {
  List.filled_by(
    hub.week_count,
    week => staffing.week_rota(hub, classes, week, :minimum).shortfall(),
  )
}

// A person has a skill from this week on.
pub data Gain { person: Size, skill: Size, week: Int }

// The rota has nobody in class. Classes never add to a week's hours under the minimum, so it's
// only the skills that people have by then that can change them.
data ShortWeek { week: Int, shortage: Shortage }

pub type ShortWeeks {
  weeks: List<ShortWeek>,
  skilled_from: List<List<Int?>>,  // by person, and then by skill
}

pub fn ShortWeeks.new(hub: Hub, classes: [Class]) -> ShortWeeks {
  var weeks = List<ShortWeek>()
  for week in 0..hub.week_count {
    rota = staffing.week_rota(hub, staffing.finished_by(classes, week), week, :minimum)
    if not rota.is_complete() {
      weeks.push(ShortWeek { week, shortage: Shortage(none, :minimum, rota) })
    }
  }

  var skilled_from = List.filled(hub.people.size, List<Int?>.filled(hub.skills.size, none))
  for number, person in hub.people {
    for skill in person.skills { skilled_from[number][skill] = 0 }
  }

  for class in classes {
    for trainee in class.trainees { skilled_from[trainee][class.course.skill] = class.end() }
  }

  ShortWeeks { weeks, skilled_from }
}

// The calls that are to blame in any of the weeks.
pub fn ShortWeeks.calls(self) -> Set<Size> {
  var calls = Set<Size>()
  for short in @weeks {
    for bottleneck in short.shortage.bottlenecks { calls.extend(bottleneck.calls) }
  }

  calls
}

// The first week in which a person has a skill. A gain comes before any class that's booked.
fn ShortWeeks.first_week_with(self, gains: [Gain], person: Size, skill: Size) -> Int? {
  gains.first_where(gain => gain.person == person and gain.skill == skill)?.week
    else @skilled_from[person][skill]
}

// What a route would teach, if each step only had to wait for its prerequisites and a teacher.
// Returns none if one would wait forever, or wouldn't beat a seat that's booked.
pub fn ShortWeeks.soonest_gains(self, hub: Hub, route: Route) -> List<Gain>? {
  var gains = List<Gain>()
  for step in route.steps {
    course = hub.courses[step.course]
    var start = try course.teachers
      .filter_map(teacher => @first_week_with(gains, teacher, course.skill))
      .min()
    for skill in course.prerequisites {
      start = max(start, try @first_week_with(gains, step.trainee, skill))
    }

    week = start + course.weeks
    if @skilled_from[step.trainee][course.skill] is some(booked) and booked <= week { return none }
    gains.push(Gain { person: step.trainee, skill: course.skill, week })
  }

  gains
}

fn ShortWeeks.can_take(self, hub: Hub, gains: [Gain], person: Size, call: Size, week: Int) -> Bool {
  [hub.calls[call].language, hub.calls[call].product].all(skill => {
    @first_week_with(gains, person, skill) is some(first) and first <= week
  })
}

// The hours under the minimum that these gains would save.
pub fn ShortWeeks.saved_by(self, hub: Hub, gains: [Gain]) -> Int {
  var saved = 0
  for short in @weeks {
    if @most_saved_in(hub, gains, short) == 0 { continue }
    var rota = copy short.shortage.rota
    for gain in gains {
      for call in 0..hub.calls.size {
        if @can_take(hub, gains, gain.person, call, short.week) { rota.allow(gain.person, call) }
      }
    }

    cover.fill(edit rota)
    saved += short.shortage.rota.shortfall() - rota.shortfall()
  }

  saved
}

// An upper bound on `saved_by`, which is much quicker to find.
pub fn ShortWeeks.most_saved_by(self, hub: Hub, gains: [Gain]) -> Int {
  @weeks.sum(short => @most_saved_in(hub, gains, short))
}

fn ShortWeeks.most_saved_in(self, hub: Hub, gains: [Gain], short: ShortWeek) -> Int {
  var calls = List<Size>(), in_reach = 0
  for bottleneck in short.shortage.bottlenecks {
    before = calls.size
    for call in bottleneck.calls {
      if gains.any(gain => @can_take(hub, gains, gain.person, call, short.week)) {
        calls.push(call)
      }
    }

    if calls.size > before { in_reach += bottleneck.shortfall }
  }

  // With two trainees, one can free the other, so their spare hours are no bound.
  trainee = gains[0].person
  is_alone = gains.all(gain => gain.person == trainee)
  if is_alone { short.shortage.most_relief(trainee, calls) } else { in_reach }
}

// The hours under the minimum that are saved once more training has been booked.
pub fn ShortWeeks.saved_with(self, hub: Hub, classes: [Class]) -> Int {
  @weeks.sum(short => {
    short.shortage.rota.shortfall()
      - staffing.week_rota(hub, classes, short.week, :minimum).shortfall()
  })
}
