// The plan's own weeks that are under their minimum, with their leave, peaks and classes.
import ./absences { Shortage }
import ./cover
import ./hub { Hub }
import ./routes { Route, Step }
import ./staffing { Class, is_planned }
import ./rota { Rota }

// The hours that each week is under its minimum.
pub fn hours_under(hub: Hub, classes: [Class]) -> List<Int> {
  claim result.size == hub.week_count
  claim every week, hours in result {
    any rota: Rota {
      is_planned(rota, hub, classes, week, :minimum)
        and rota.is_best()
        and rota.unanswered() == hours
    }
  }

  List.filled_by(
    hub.week_count,
    week => staffing.week_rota(hub, classes, week, :minimum).shortfall(),
  )
}

// A person has a skill from this week on.
data Gain { person: Size, skill: Size, week: Int }

// A person can take a kind of call from this week on.
pub data Opening { person: Size, call: Size, week: Int }

// The rota has nobody in class. Classes never add to a week's hours under the minimum, so it's
// only the skills that people have by then that can change them.
data ShortWeek { week: Int, shortage: Shortage }

pub type ShortWeeks {
  weeks: List<ShortWeek>,
  pub readonly met_weeks: Set<Int>,  // all the others
  skilled_from: List<List<Int?>>,    // by person, and then by skill
}

pub fn ShortWeeks.new(hub: Hub, classes: [Class]) -> ShortWeeks {
  var weeks = List<ShortWeek>(), met_weeks = Set<Int>()
  for week in 0..hub.week_count {
    rota = staffing.week_rota(hub, staffing.finished_by(classes, week), week, :minimum)
    if rota.is_complete() {
      met_weeks.add(week)
    } else {
      weeks.push(ShortWeek { week, shortage: Shortage(none, :minimum, rota) })
    }
  }

  var skilled_from = List.filled(hub.people.size, List<Int?>.filled(hub.skills.size, none))
  for number, person in hub.people {
    for skill in person.skills { skilled_from[number][skill] = 0 }
  }

  for class in classes {
    for trainee in class.trainees { skilled_from[trainee][class.course.skill] = class.end() }
  }

  ShortWeeks { weeks, met_weeks, skilled_from }
}

// The calls that are to blame in any of the weeks.
pub fn ShortWeeks.calls(self) -> Set<Size> {
  var calls = Set<Size>()
  for short in @weeks {
    for bottleneck in short.shortage.bottlenecks { calls.extend(bottleneck.calls) }
  }

  calls
}

// The first week in which a person has a skill. A gain comes before any class that's booked.
fn ShortWeeks.first_week_with(self, gains: [Gain], person: Size, skill: Size) -> Int? {
  gains.first_where(gain => gain.person == person and gain.skill == skill)?.week
    else @skilled_from[person][skill]
}

// The calls that a route would open, if each step only had to wait for its prerequisites and a
// teacher. Returns none if one would wait forever, or wouldn't beat a seat that's booked.
// `not_before` can hold the end of one step back, and an `untaught` step waits for no teacher.
pub fn ShortWeeks.soonest_openings(
  self,
  hub: Hub,
  route: Route,
  untaught: Step? = none,
  not_before: (Step, Int)? = none,
) -> List<Opening>? {
  var gains = List<Gain>()
  for step in route.steps {
    course = hub.courses[step.course]
    qualified =
      course.teachers.filter_map(teacher => @first_week_with(gains, teacher, course.skill))
    var start = if untaught == step { 0 } else { try qualified.min() }
    for skill in course.prerequisites {
      start = max(start, try @first_week_with(gains, step.trainee, skill))
    }

    var week = start + course.weeks
    if not_before is some((late, end)) and late == step { week = max(week, end) }
    if @skilled_from[step.trainee][course.skill] is some(booked) and booked <= week { return none }
    gains.push(Gain { person: step.trainee, skill: course.skill, week })
  }

  @openings(hub, gains)
}

// For each step, the last end at which the route might still save enough.
pub fn ShortWeeks.latest_ends(
  self,
  hub: Hub,
  route: Route,
  untaught: Step?,
  is_enough: fn(Int) -> Bool,
) -> List<Int> {
  ends = List.filled_by(hub.week_count, week => week + 1)
  route.steps.map(step => {
    ends.partition_point(end => {
      @soonest_openings(hub, route, untaught, (step, end)) is some(openings)
        and is_enough(@most_saved_by(openings))
    })
  })
}

// The calls that these gains let people take, or take sooner.
fn ShortWeeks.openings(self, hub: Hub, gains: [Gain]) -> List<Opening> {
  var found = List<Opening>()
  for gain in gains {
    for call, kind in hub.calls {
      if kind.language != gain.skill and kind.product != gain.skill { continue }
      language = @first_week_with(gains, gain.person, kind.language) else continue
      product = @first_week_with(gains, gain.person, kind.product) else continue
      found.push_unique(Opening { person: gain.person, call, week: max(language, product) })
    }
  }

  found
}

// The hours under the minimum that these openings would save.
pub fn ShortWeeks.saved_by(self, openings: [Opening]) -> Int {
  var saved = 0
  for short in @weeks {
    if short.most_saved_by(openings) == 0 { continue }
    var rota = copy short.shortage.rota
    for opening in openings {
      if opening.week <= short.week { rota.allow(opening.person, opening.call) }
    }

    cover.fill(edit rota)
    saved += short.shortage.rota.shortfall() - rota.shortfall()
  }

  saved
}

// An upper bound on `saved_by`, which is much quicker to find.
pub fn ShortWeeks.most_saved_by(self, openings: [Opening]) -> Int {
  @weeks.sum(short => short.most_saved_by(openings))
}

// The two limits are on all of the trainees together, since one of them can free another.
fn ShortWeek.most_saved_by(self, openings: [Opening]) -> Int {
  var in_reach = List<Size>(), helpers = List<Size>()
  for opening in openings {
    if opening.week > @week { continue }
    in_reach.push_unique(@shortage.bottleneck_of[opening.call] else continue)
    helpers.push_unique(opening.person)
  }

  min(
    in_reach.sum(bottleneck => @shortage.bottlenecks[bottleneck].shortfall),
    helpers.sum(person => @shortage.spare_hours[person]),
  )
}

// The hours under the minimum that are saved once more training has been booked.
pub fn ShortWeeks.saved_with(self, hub: Hub, classes: [Class]) -> Int {
  @weeks.sum(short => {
    short.shortage.rota.shortfall()
      - staffing.week_rota(hub, classes, short.week, :minimum).shortfall()
  })
}
