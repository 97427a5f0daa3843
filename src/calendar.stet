// The rules that every training calendar has to keep. The planner only proposes classes, and
// nothing is printed about them until they've become a Calendar here.
import ./hub { Hub }
import ./staffing { Class }

pub table Fault | message: Str {
  not_offered   | "a class isn't one that the hub can offer"
  unqualified   | "someone teaches or builds on a skill that they don't have yet"
  overbooked    | "someone has more hours of class than of work"
  below_minimum | "a class runs in a week without its minimum cover"
}

// Its classes are in the order in which they end.
pub type Calendar { pub readonly classes: List<Class> }

pub fn Calendar.new(hub: Hub, proposed: [Class]) -> Calendar {
  classes = proposed.sorted_by(class => (class.end(), class.first_week))
  check(hub, classes)
  Calendar { classes }
}

fn check(hub: Hub, classes: [Class]) {
  if not classes.all(class => is_offered(hub, class)) { fail Fault.not_offered }
  if not classes.all(class => is_qualified(hub, classes, class)) { fail Fault.unqualified }
  for week in 0..hub.week_count {
    if not classes.any(class => class.runs_in(week)) { continue }
    if week_fault(hub, classes, week) is some(fault) { fail fault }
  }
}

fn is_offered(hub: Hub, class: Class) -> Bool {
  hub.courses.has(class.course)
    and class.course.teachers.has(class.teacher)
    and class.end() <= hub.week_count
    and 1 <= class.trainees.size <= class.course.seats
    and class.trainees.all(trainee => {
      is_listed_once = class.trainees.count(other => other == trainee) == 1
      hub.people[trainee].is_agent and trainee != class.teacher and is_listed_once
    })
}

// Whether the teacher has the skill, and the trainees its prerequisites, when the class starts.
pub fn is_qualified(hub: Hub, classes: [Class], class: Class) -> Bool {
  staffing.skills_in(hub, classes, class.teacher, class.first_week).has(class.course.skill)
    and class.trainees.all(trainee => {
      skills = staffing.skills_in(hub, classes, trainee, class.first_week)
      class.course.prerequisites.all(skill => skills.has(skill))
    })
}

// Says why the classes that run in a week can't all run then, or returns none if they can.
pub fn week_fault(hub: Hub, classes: [Class], week: Int) -> Fault? {
  for person in 0..hub.people.size {
    if staffing.free_hours(hub, classes, person, week) < 0 { return :overbooked }
  }

  if staffing.week_rota(hub, classes, week, :minimum).is_complete() { none } else { :below_minimum }
}
