// What the manager knows about the hub. People, skills, kinds of call and courses refer to each
// other by their positions in the Hub's lists, and weeks are counted from 0.
import time

pub const working_days = 5

// One person's hours in one week.
pub type Hours = Int where 0 <= it <= 168, "must be 0 to 168, the hours in a week"

pub data Hub {
  start: time.Date,  // a Monday
  week_count: Size,
  skills: List<Text>,  // Languages and product skills are learned in the same way.
  people: List<Person>,
  calls: List<Call>,
  courses: List<Course>,
}

pub data Person {
  name: Text,
  hours: Hours,
  skills: List<Size>,
  is_agent: Bool = true,  // The others are trainers, who only teach.
  leave: List<Leave> = [],
  study: Study = Study {},
  wants: List<Size> = [],  // the skills that they'd like to learn
}

// The most hours that an agent may spend as a trainee, in any week and in the whole plan.
pub data Study { weekly: Limit? = none, total: Limit? = none }

pub type Limit = Int where it >= 0, "can't be less than 0"

// Days are counted from the hub's start, and both ends are included.
pub data Leave { first_day: Int, last_day: Int }

// A kind of call. It takes an agent who has both the language and the product skill.
pub data Call {
  language: Size,
  product: Size,
  usual: Demand,
  special_weeks: List<SpecialWeeks> = [],
}

// Hours of calls in a week.
pub data Demand { full: u32, minimum: u32 }

pub type Level = minimum | full

pub data SpecialWeeks { first: Int, last: Int, demand: Demand }

pub data Course {
  name: Text,
  skill: Size,
  prerequisites: List<Size> = [],
  weeks: u32,
  hours: Hours,  // each week, for the teacher and for each trainee
  seats: u32,
  teachers: List<Size>,
}

pub fn Course.total_hours(self) -> Int { Int(@weeks) * @hours }

pub fn is_within(hours: Int, limit: Limit?) -> Bool {
  most = limit else return true
  hours <= most
}

pub fn Hub.monday(self, week: Int) -> time.Date { @date(week * 7) }

pub fn Hub.friday(self, week: Int) -> time.Date { @date(week * 7 + working_days - 1) }

fn Hub.date(self, day: Int) -> time.Date {
  @start.plus_days(day) else panic("the plan's dates are checked when the hub is read")
}

pub fn Hub.call_name(self, call: Size) -> Text {
  "{@skills[@calls[call].language]} {@skills[@calls[call].product]}"
}

pub spec fn is_on_leave(person: Person, day: Int) -> Bool {
  any leave in person.leave { leave.first_day <= day <= leave.last_day }
}

pub fn Person.is_in_on(self, day: Int) -> Bool {
  not @leave.any(leave => leave.first_day <= day <= leave.last_day)
}

// Each weekday of leave takes a fifth of the week. Rounding down never counts time that isn't
// there.
pub spec fn hours_after_leave(person: Person, week: Int) -> Int {
  days_off = range_list(0, 5).count(weekday => is_on_leave(person, 7 * week + weekday))
  person.hours * (5 - days_off) / 5
}

pub fn Person.hours_in(self, week: Int) -> Hours {
  claim result == hours_after_leave(self, week)
  claim result <= @hours
  claim if @leave.any(leave => leave.first_day <= week * 7 and week * 7 + 4 <= leave.last_day) {
    result == 0
  }

  var days_at_work = 0
  for weekday in 0..working_days {
    if @is_in_on(week * 7 + weekday) { days_at_work += 1 }
  }

  @hours * days_at_work / working_days
}

// The agents whose leave takes more than half of the plan's weekdays.
pub fn Hub.on_long_leave(self) -> Set<Size> {
  var agents = Set<Size>()
  for number, person in @people {
    var days_off = 0
    for week in 0..@week_count {
      for weekday in 0..working_days {
        if not person.is_in_on(week * 7 + weekday) { days_off += 1 }
      }
    }

    if person.is_agent and 2 * days_off > @week_count * working_days { agents.add(number) }
  }

  agents
}

pub spec fn SpecialWeeks.includes(self, week: Int) -> Bool { @first <= week <= @last }

pub fn Call.demand_in(self, week: Int) -> Demand {
  claim if any special in @special_weeks { special.includes(week) } {
    any special in @special_weeks { special.includes(week) and result == special.demand }
  } else {
    result == @usual
  }

  @special_weeks.first_where(special => special.first <= week <= special.last)?.demand else @usual
}

pub fn Demand.at(self, level: Level) -> u32 {
  claim result == if level is :full { @full } else { @minimum }

  match level {
    :minimum => @minimum
    :full => @full
  }
}
