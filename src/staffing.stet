// Who has which skills and how many hours for the phones, given a list of classes.
import ./cover
import ./hub { Call, Course, Hub, Level }
import ./rota { Offer, Rota }

// One run of a course, in consecutive weeks.
pub data Class { course: Course, first_week: Size, teacher: Size, trainees: List<Size> }

// The first week after the class, which is the first in which its trainees have the skill.
pub fn Class.end(self) -> Int { @first_week + @course.weeks }

pub fn Class.runs_in(self, week: Int) -> Bool { @first_week <= week < @end() }

pub fn Class.involves(self, person: Size) -> Bool { @teacher == person or @trainees.has(person) }

pub fn skills_in(hub: Hub, classes: [Class], person: Size, week: Int) -> List<Size> {
  var skills = copy hub.people[person].skills
  for class in classes {
    if class.end() <= week and class.trainees.has(person) { skills.push(class.course.skill) }
  }

  skills
}

// The skills that a person has once all of these classes are over.
pub fn final_skills(hub: Hub, classes: [Class], person: Size) -> List<Size> {
  skills_in(hub, classes, person, Int.max_value())
}

// What's left of a person's week after leave and classes. It's negative if they're overbooked.
pub fn free_hours(hub: Hub, classes: [Class], person: Size, week: Int) -> Int {
  var hours = Int(hub.people[person].hours_in(week))
  for class in classes {
    if class.runs_in(week) and class.involves(person) { hours -= class.course.hours }
  }

  hours
}

pub fn calls_taken_with(calls: [Call], skills: [Size]) -> List<Bool> {
  calls.map(call => skills.has(call.language) and skills.has(call.product))
}

// The best rota for one of the plan's weeks. Nobody may be overbooked in it.
pub fn week_rota(hub: Hub, classes: [Class], week: Int, level: Level) -> Rota {
  needs = hub.calls.map(call => Size(call.demand_in(week).at(level)))
  offers = List.filled_by(hub.people.size, person => Offer {
    hours: if hub.people[person].is_agent { u8(free_hours(hub, classes, person, week)) } else { 0 },
    can_take: calls_taken_with(hub.calls, skills_in(hub, classes, person, week)),
  })

  filled_rota(needs, offers)
}

// The best rota for an ordinary week after these classes: usual demand, and everyone on the phones.
pub fn ordinary_rota(hub: Hub, classes: [Class], level: Level) -> Rota {
  needs = hub.calls.map(call => Size(call.usual.at(level)))
  offers = List.filled_by(hub.people.size, person => Offer {
    hours: if hub.people[person].is_agent { u8(hub.people[person].hours) } else { 0 },
    can_take: calls_taken_with(hub.calls, final_skills(hub, classes, person)),
  })

  filled_rota(needs, offers)
}

fn filled_rota(take needs: List<Size>, take offers: List<Offer>) -> Rota {
  var rota = Rota(needs, offers)
  cover.fill(edit rota)
  rota
}
