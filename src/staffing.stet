// Who has which skills and how many hours for the phones, given a list of classes.
import ./cover
import ./hub { Call, Course, Hub, Level, hours_after_leave }
import ./rota { Offer, Rota }

// One run of a course, in consecutive weeks.
pub data Class { course: Course, first_week: Size, teacher: Size, trainees: List<Size> }

// The first week after the class, which is the first in which its trainees have the skill.
pub fn Class.end(self) -> Int { @first_week + @course.weeks }

pub fn Class.runs_in(self, week: Int) -> Bool { @first_week <= week < @end() }

pub fn Class.involves(self, person: Size) -> Bool { @teacher == person or @trainees.has(person) }

// A person has a skill if they began with it, or the last week of a class in it is behind them.
pub spec fn has_skill(hub: Hub, classes: [Class], person: Size, skill: Size, week: Int) -> Bool {
  person < hub.people.size
    and (hub.people[person].skills.has(skill) or any class in classes {
      class.course.skill == skill
        and class.trainees.has(person)
        and class.first_week + class.course.weeks - 1 < week
    })
}

// A person has a skill once all of these classes are over.
pub spec fn has_final_skill(hub: Hub, classes: [Class], person: Size, skill: Size) -> Bool {
  person < hub.people.size
    and (hub.people[person].skills.has(skill)
      or any class in classes { class.course.skill == skill and class.trainees.has(person) })
}

// The hours that a person spends teaching or learning in a week.
pub spec fn class_hours(classes: [Class], person: Size, week: Int) -> Int {
  classes.sum(class => {
    is_running = 0 <= week - class.first_week < class.course.weeks
    if is_running and (class.teacher == person or class.trainees.has(person)) {
      Int(class.course.hours)
    } else {
      0
    }
  })
}

// A rota is honest about a week if it counts no hour that's spent in class, on leave or by a
// trainer, and no skill before its course is over.
spec fn is_honest(rota: Rota, hub: Hub, classes: [Class], week: Int) -> Bool {
  rota.offers.size == hub.people.size
    and rota.needs.size == hub.calls.size
    and every person in 0..hub.people.size {
      is_honest_offer(rota.offers[person], hub, classes, person, week)
    }
}

spec fn is_honest_offer(offer: Offer, hub: Hub, classes: [Class], person: Size, week: Int) -> Bool {
  person < hub.people.size
    and offer.can_take.size == hub.calls.size
    and (hub.people[person].is_agent or offer.hours == 0)
    and offer.hours + class_hours(classes, person, week)
      <= hours_after_leave(hub.people[person], week)
    and every at, call in hub.calls {
      offer.can_take[at]
        == (has_skill(hub, classes, person, call.language, week)
          and has_skill(hub, classes, person, call.product, week))
    }
}

// An agent offers every hour that leave and classes leave them, so no gap is made up.
spec fn offers_all(offer: Offer, hub: Hub, classes: [Class], person: Size, week: Int) -> Bool {
  if person < hub.people.size and hub.people[person].is_agent {
    offer.hours == hours_after_leave(hub.people[person], week) - class_hours(classes, person, week)
  }
}

// A rota is for a week as it's planned, with that week's leave, demand and classes.
pub spec fn is_planned(rota: Rota, hub: Hub, classes: [Class], week: Int, level: Level) -> Bool {
  is_honest(rota, hub, classes, week)
    and every at, call in hub.calls { rota.needs[at] == call.demand_in(week).at(level) }
    and every person, offer in rota.offers { offers_all(offer, hub, classes, person, week) }
}

// A rota is for an ordinary week after these classes if it has the usual demand, the full hours of
// every agent but one who's away, and just the skills that people began with or were taught.
pub spec fn is_ordinary(rota: Rota, hub: Hub, classes: [Class], level: Level, away: Size?) -> Bool {
  rota.offers.size == hub.people.size
    and rota.needs.size == hub.calls.size
    and every at, call in hub.calls { rota.needs[at] == call.usual.at(level) }
    and every person in 0..hub.people.size {
      is_in = hub.people[person].is_agent and away != some(person)
      rota.offers[person].hours == (if is_in { hub.people[person].hours } else { 0 })
        and every at, call in hub.calls {
          rota.offers[person].can_take[at]
            == (has_final_skill(hub, classes, person, call.language)
              and has_final_skill(hub, classes, person, call.product))
        }
    }
}

pub fn skills_in(hub: Hub, classes: [Class], person: Size, week: Int) -> List<Size> {
  claim every skill: Size {
    result.has(skill) == has_skill(hub, classes, person, skill, week)
  }

  var skills = copy hub.people[person].skills
  for class in classes {
    if class.end() <= week and class.trainees.has(person) { skills.push(class.course.skill) }
  }

  skills
}

// The skills that a person has once all of these classes are over.
pub fn final_skills(hub: Hub, classes: [Class], person: Size) -> List<Size> {
  claim every skill: Size {
    result.has(skill) == has_final_skill(hub, classes, person, skill)
  }

  skills_in(hub, classes, person, Int.max_value())
}

// The classes that have given people just the skills that they have in a week.
pub fn finished_by(classes: [Class], week: Int) -> List<Class> {
  claim every hub: Hub {
    every person: Size {
      every skill: Size {
        has_final_skill(hub, result, person, skill) == has_skill(hub, classes, person, skill, week)
      }
    }
  }

  claim every hub: Hub {
    every person: Size {
      every skill: Size {
        has_skill(hub, result, person, skill, week) == has_skill(hub, classes, person, skill, week)
      }
    }
  }

  claim every person: Size { class_hours(result, person, week) == 0 }

  classes.filter(class => class.end() <= week)
}

// What's left of a person's week after leave and classes. It's negative if they're overbooked.
pub fn free_hours(hub: Hub, classes: [Class], person: Size, week: Int) -> Int {
  claim result == hours_after_leave(hub.people[person], week) - class_hours(classes, person, week)

  var hours = Int(hub.people[person].hours_in(week))
  for class in classes {
    if class.runs_in(week) and class.involves(person) { hours -= class.course.hours }
  }

  hours
}

// The hours that a person spends as a trainee in the whole plan.
pub fn hours_studied(classes: [Class], person: Size) -> Int {
  classes.sum(class => if class.trainees.has(person) { class.course.total_hours() } else { 0 })
}

pub fn hours_studied_in(classes: [Class], person: Size, week: Int) -> Int {
  classes.sum(class => {
    if class.runs_in(week) and class.trainees.has(person) { Int(class.course.hours) } else { 0 }
  })
}

pub fn calls_taken_with(calls: [Call], skills: [Size]) -> List<Bool> {
  calls.map(call => skills.has(call.language) and skills.has(call.product))
}

// The best rota for one of the plan's weeks. Nobody may be overbooked in it.
pub fn week_rota(hub: Hub, classes: [Class], week: Int, level: Level) -> Rota {
  claim is_planned(result, hub, classes, week, level) and result.is_best()

  needs = hub.calls.map(call => Size(call.demand_in(week).at(level)))
  offers = List.filled_by(hub.people.size, person => offer_in(hub, classes, person, week))
  filled_rota(needs, offers)
}

fn offer_in(hub: Hub, classes: [Class], person: Size, week: Int) -> Offer {
  claim is_honest_offer(result, hub, classes, person, week)
  claim offers_all(result, hub, classes, person, week)

  hours = u8(free_hours(hub, classes, person, week))
  Offer {
    hours: if hub.people[person].is_agent { hours } else { 0 },
    can_take: calls_taken_with(hub.calls, skills_in(hub, classes, person, week)),
  }
}

// The best rota for an ordinary week after these classes: usual demand, and everyone on the phones.
pub fn ordinary_rota(hub: Hub, classes: [Class], level: Level) -> Rota {
  claim is_ordinary(result, hub, classes, level, none) and result.is_best()

  needs = hub.calls.map(call => Size(call.usual.at(level)))
  offers = List.filled_by(hub.people.size, person => Offer {
    hours: if hub.people[person].is_agent { u8(hub.people[person].hours) } else { 0 },
    can_take: calls_taken_with(hub.calls, final_skills(hub, classes, person)),
  })

  filled_rota(needs, offers)
}

fn filled_rota(take needs: List<Size>, take offers: List<Offer>) -> Rota {
  var rota = Rota(needs, offers)
  cover.fill(edit rota)
  rota
}
