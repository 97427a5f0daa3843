// Describes a plan: its calendar, what each class achieves, and what it leaves undone.
import ./absences { Outlook }
import ./bottlenecks
import ./calendar { Calendar, keeps_rules }
import ./hub { Hub }
import ./layout
import ./obstacles { Obstacle }
import ./risk_report { names }
import ./seats
import ./short_weeks
import ./staffing { Class, finished_by }
import ./standings { Standings }
import ./volunteers
import ./week_absences

// `plan` is the planner's calendar, and `calendar` is that with volunteers in its empty seats. They
// may drop out, so what a seat is needed for is judged without them.
pub fn report(hub: Hub, plan: Calendar, calendar: Calendar) -> Text {
  // The calendars were checked against this hub, and not some other.
  proved require keeps_rules(hub, plan.classes) and keeps_rules(hub, calendar.classes)
  proved require volunteers.only_adds_volunteers(hub, calendar.classes, plan.classes)

  classes = calendar.classes
  sections = [
    risk_report.report(hub, Outlook(hub, [])),
    describe_calendar(hub, classes, plan) + describe_waiting(hub, classes),
    describe_extra_seats(hub, plan),
    describe_progress(hub, calendar),
    describe_short_weeks(hub, classes),
    describe_exceptions(hub, classes),
    describe_remaining(hub, classes) + describe_hours_under(hub, classes),
  ]
  sections.filter(section => not section.is_empty()).join("\n")
}

fn describe_calendar(hub: Hub, classes: [Class], plan: Calendar) -> Text {
  heading = "TRAINING CALENDAR ({hub.monday(0)} to {hub.friday(hub.week_count - 1)})\n"
  if classes.is_empty() { return "{heading}  No classes.\n" }
  var rows: List<List<Text>> = [["#", "From", "To", "Course", "h/week", "Teacher", "Trainees"]]
  for at, class in classes {
    rows.push([
      "{at + 1}",
      "{hub.monday(class.first_week)}",
      "{hub.friday(class.end() - 1)}",
      class.course.name,
      "{class.course.hours}",
      hub.people[class.teacher].name,
      describe_trainees(hub, class, plan.classes[at].trainees),
    ])
  }

  hours = classes.sum(class => class.course.total_hours() * class.trainees.size)
  total = "  Trainees spend {hours.with_commas()} h in class in all.\n"
  heading + layout.columns(rows, [:right, :left, :left, :left, :right]) + total
}

// Those whom the planner chose come first, and then the volunteers.
fn describe_trainees(hub: Hub, class: Class, chosen: [Size]) -> Text {
  others = class.trainees.filter(trainee => not chosen.has(trainee))
  marked = names(hub, others.sorted()).map(name => "{name} (volunteer)")
  (names(hub, chosen.sorted()) + marked).join(", ")
}

fn describe_waiting(hub: Hub, classes: [Class]) -> Text {
  var wishes = List<Text>()
  for agent, person in hub.people {
    for skill in volunteers.unmet_wishes(hub, classes, agent) {
      wishes.push("{person.name} ({hub.skills[skill]})")
    }
  }

  if wishes.is_empty() { "" } else { layout.list(2, "Still waiting for a seat:", wishes) }
}

fn describe_extra_seats(hub: Hub, calendar: Calendar) -> Text {
  var text = ""
  for extra in seats.extras(hub, calendar) {
    name = hub.people[extra.seat.trainee].name
    title = "#{extra.seat.class + 1} {calendar.classes[extra.seat.class].course.name}"
    text.add("  Without {name} in {title}: {extra.hours_saved} h more under the minimum\n")
  }

  if text.is_empty() { "" } else { "SEATS THAT AN ORDINARY WEEK DOESN'T NEED\n{text}" }
}

fn describe_progress(hub: Hub, calendar: Calendar) -> Text {
  classes = calendar.classes
  if classes.is_empty() { return "" }
  var text = "ABSENCES AFTER EACH COURSE (in an ordinary week, with nobody in class or on leave)\n"
  var before = Standings(hub, Outlook(hub, [])).absorbed, first = 0
  for ending in classes.chunks_by(class => class.end()) {
    week = ending[0].end()
    titles = List.filled_by(ending.size, at => "#{first + at + 1} {ending[at].course.name}")
    text.add(layout.list(2, "From {hub.monday(week)}, after", titles))
    first += ending.size

    outlook = absences.outlook_from(hub, classes, week)
    after = Standings(hub, outlook).absorbed
    newly_absorbed = after.filter(agent => not before.has(agent))
    if not newly_absorbed.is_empty() {
      text.add(layout.list(4, "Newly absorbed:", names(hub, newly_absorbed)))
    }

    text.add(risk_report.describe_absences(hub, outlook, 4))
    before = after
  }

  text
}

// A class may use hours above the minimum, so the manager should see what that costs.
fn describe_short_weeks(hub: Hub, classes: [Class]) -> Text {
  notes = List.filled_by(hub.week_count, week => describe_week(hub, classes, week))
  entries = notes.map(note => if note.is_empty() { List<Text>() } else { [copy note] })
  weekly_section(hub, "WEEKS THAT FALL SHORT", entries)
}

fn describe_week(hub: Hub, classes: [Class], week: Int) -> Text {
  full = staffing.week_rota(hub, classes, week, :full).shortfall()
  if full == 0 { return "" }
  at_minimum = staffing.week_rota(hub, classes, week, :minimum)
  minimum = at_minimum.shortfall()
  finished = finished_by(classes, week)
  for_classes = full - staffing.week_rota(hub, finished, week, :full).shortfall()
  cause = if for_classes > 0 { ", {for_classes} h of it for classes" } else { "" }
  if minimum == 0 { return "{full} h short{cause}; the minimum holds" }
  calls = bottlenecks.find(at_minimum).flat_map(bottleneck => copy bottleneck.calls)
  title = calls.map(call => hub.call_name(call)).join(" + ")
  "{full} h short{cause}, and {minimum} h under the minimum for {title}"
}

fn describe_exceptions(hub: Hub, classes: [Class]) -> Text {
  entries = week_absences.exceptions_by_week(hub, classes).map(week => {
    week.map(absence => risk_report.describe_cost(hub, absence.agent, absence.cost))
  })

  weekly_section(hub, "ABSENCES THAT SOME WEEKS CAN'T ABSORB", entries)
}

// Consecutive weeks with the same entries share a line. With no entries, there's no section.
fn weekly_section(hub: Hub, heading: Str, entries_by_week: [List<Text>]) -> Text {
  var text = "", first = 0
  for run in entries_by_week.chunks_by(entries => entries[..]) {
    if not run[0].is_empty() {
      dates = "{hub.monday(first)} to {hub.friday(first + run.size - 1)}:"
      text.add(layout.list(2, dates, run[0]))
    }

    first += run.size
  }

  if text.is_empty() { "" } else { "{heading} (with their leave, peaks and classes)\n{text}" }
}

fn describe_remaining(hub: Hub, classes: [Class]) -> Text {
  outlook = Outlook(hub, classes)
  var text = "AT THE END OF THE PLAN\n"
  groups = risk_report.fragile_groups(outlook)
  if groups.is_empty() {
    return "{text}  Every kind of call has cover when any one agent is away.\n"
  }

  for at, obstacle in obstacles.find(hub, classes, outlook, groups) {
    text.add(risk_report.describe_group(hub, groups[at]))
    text.add("    {describe_obstacle(obstacle)}\n")
  }

  text
}

table describe_obstacle(obstacle: Obstacle) -> Str {
  :courses         => "No course on offer would bring in an agent who has hours to spare."
  :dates           => "Training would help, but the planner found no dates with enough weeks, hours and minimum cover."
  :dates_or_limits => "Training would help, but the planner found none that fits the dates, cover and limits on study."
}

fn describe_hours_under(hub: Hub, classes: [Class]) -> Text {
  short = short_weeks.hours_under(hub, classes).filter(hours => hours > 0)
  if short.is_empty() { return "" }
  "  Weeks still under the minimum: {short.size} ({short.sum()} h in all)\n"
}
