// Small hubs for the tests of several modules.
import time
import ./hub { Call, Course, Demand, Hub, Leave, Person, SpecialWeeks }
import ./staffing { Class }

pub const dutch = 0
pub const german = 1
pub const billing = 2
pub const returns = 3

pub const anouk = 0
pub const bram = 1
pub const carla = 2
pub const dirk = 3

// The small hub doesn't have these two. A test that needs them adds them in this order.
pub const eva = 4
pub const femke = 5

pub fn agent(name: Str, take skills: List<Size>) -> Person { Person { name, hours: 40, skills } }

pub fn call(language: Size, product: Size, full: u32, minimum: u32) -> Call {
  Call { language, product, usual: Demand { full, minimum } }
}

pub fn leave_in(week: Int) -> Leave { Leave { first_day: week * 7, last_day: week * 7 + 4 } }

pub fn peak_in(week: Int, minimum: u32) -> SpecialWeeks {
  SpecialWeeks { first: week, last: week, demand: Demand { full: minimum, minimum } }
}

pub fn course(name: Str, skill: Size, weeks: u32, take teachers: List<Size>) -> Course {
  Course { name, skill, weeks, hours: 10, seats: 2, teachers }
}

// Only Anouk can take Dutch billing. Bram lacks the product, Carla the language, and Dirk both.
pub fn small_hub() -> Hub {
  Hub {
    start: time.Date.of(2027, 1, 11) else panic("that's a date"),
    week_count: 10,
    skills: ["Dutch", "German", "billing", "returns"],
    people: [
      agent("Anouk", [dutch, billing]),
      agent("Bram", [dutch, german, returns]),
      agent("Carla", [german, billing, returns]),
      agent("Dirk", [german, returns]),
    ],
    calls: [call(dutch, billing, 30, 20), call(german, returns, 50, 30)],
    courses: [
      course("Billing", billing, 2, [anouk, carla, bram]),
      Course { ..course("Dutch", dutch, 4, [bram]), prerequisites: [german] },
    ],
  }
}

pub fn class_of(
  taught: Course,
  first_week: Size,
  teacher: Size,
  take trainees: List<Size>,
) -> Class {
  Class { course: taught, first_week, teacher, trainees }
}
