// Reads a report's text back, and compares it with the model.
import time
import ./calendar { Calendar }
import ./hub { Hub }
import ./model
import ./plan_report
import ./planner
import ./staffing { Class }
import ./volunteers

// The report on a plan, once its volunteers are seated.
pub fn report_on(hub: Hub, plan: Calendar) -> Text {
  plan_report.report(hub, plan, volunteers.fill_seats(hub, plan))
}

// The report on a hub's plan, from a heading to its end.
pub fn lines_from(heading: Str, hub: Hub) -> List<Text> {
  lines = report_on(hub, planner.plan(hub)).lines().map(line => "{line}")
  copy lines[lines.find_where(line => line.starts_with(heading)) else panic("no {heading}")..]
}

// The lines below a heading, with each wrapped list on one line again.
pub fn section(report: Str, heading: Str) -> List<Text> {
  block = report.split_text("\n\n").first_where(block => block.starts_with(heading)) else return []
  var lines = List<Text>()
  for line in block.lines()[1..] {
    if lines.last() is some(last) and last.ends_with(",") {
      lines[lines.size - 1].add(" {line.trim()}")
    } else {
      lines.push(line)
    }
  }

  lines
}

// One group's line, one of its causes (a name, or "everyone in") and the hours that are short.
pub type Finding = (Text, Text, Int)

pub fn findings_in(lines: [Text]) -> List<Finding> {
  var findings = List<Finding>(), group = ""
  for line in lines {
    if not line.starts_with("    ") { group = line.trim() }
    (number, some(rest)) = line.trim().cut_text(" h short with") else continue
    hours = number.to_int() else panic("no hours in {line}")
    for cause in rest.trim_prefix("out").trim_prefix(" any one of").split(',') {
      findings.push((copy group, "{cause.trim()}", hours))
    }
  }

  findings
}

pub fn model_findings(hub: Hub, classes: [Class]) -> List<Finding> {
  var shortfalls = model.shortfalls(hub, classes, none)
  for person in 0..hub.people.size { shortfalls.append(model.shortfalls(hub, classes, person)) }
  shortfalls.map(short => {
    cause = if short.away is some(agent) { "{hub.people[agent].name}" } else { "everyone in" }
    (group_line(hub, short), cause, short.hours)
  })
}

fn group_line(hub: Hub, short: model.Shortfall) -> Text {
  calls = short.calls.map(at => copy hub.calls[at])
  title = calls.map(call => "{hub.skills[call.language]} {hub.skills[call.product]}").join(" + ")
  supply = short.takers.sum(person => Int(hub.people[person].hours))
  takers = match short.takers.size {
    0 => "nobody can take it"
    1 => "only {hub.people[short.takers[0]].name} can take it ({supply} h)"
    else => "{short.takers.size} agents can take it ({supply} h)"
  }

  "{title}: {calls.sum(call => Int(call.usual.full))} h a week, and {takers}"
}

// The day of the plan that a printed date names.
pub fn day_of(hub: Hub, date: Str) -> Int {
  day = time.Date.of(
    date[..4].to_int() else panic("no year in {date}"),
    date[5..7].to_int() else panic("no month in {date}"),
    date[8..10].to_int() else panic("no day in {date}"),
  )
  time.days_between(hub.start, day else panic("{date} isn't a date"))
}

// The classes as a manager would read them from the table. Names can't hold spaces.
pub fn classes_in(hub: Hub, report: Str) -> List<Class> {
  rows =
    section(report, "TRAINING").map(line => line.replace(",", "").words().map(word => "{word}"))
  var classes = List<Class>()
  for row in rows {
    if row[0] != "{classes.size + 1}" { continue }
    course = hub.courses.first_where(course => course.name == row[3]) else panic("no {row[3]}")
    (first_day, last_day) = (day_of(hub, row[1]), day_of(hub, row[2]))
    expect first_day % 7 == 0 and last_day == first_day + 7 * course.weeks - 3
    expect row[4] == "{course.hours}"
    trainees = row[6..].filter(word => word != "(volunteer)").map(name => number_of(hub, name))
    classes.push(Class {
      course,
      first_week: first_day / 7,
      teacher: number_of(hub, row[5]),
      trainees,
    })
  }

  classes
}

fn number_of(hub: Hub, name: Str) -> Size {
  hub.people.find_where(person => person.name == name) else panic("there's no {name}")
}

// The agents whose absence adds nothing to the model's gap.
pub fn model_absorbed(hub: Hub, classes: [Class]) -> List<Text> {
  anyway = model.ordinary_gap(hub, classes, none)
  hub.people
    .filter(person => person.is_agent)
    .map(person => copy person.name)
    .filter(name => model.ordinary_gap(hub, classes, number_of(hub, name)) == anyway)
}

// The lines, without their indents, that sort every agent by the model's cost of their absence.
pub fn model_absences(hub: Hub, classes: [Class]) -> List<Text> {
  anyway = model.ordinary_gap(hub, classes, none)
  var lines = List<Text>(), short = List<Text>(), under = List<Text>()
  for number, person in hub.people {
    gap = model.ordinary_gap(hub, classes, number)
    if gap.0 > anyway.0 {
      under.push("{person.name} ({gap.0 - anyway.0} h under)")
    } else if gap.1 > anyway.1 {
      short.push("{person.name} ({gap.1 - anyway.1} h short)")
    }
  }

  if anyway != (0, 0) {
    lines.push("With everyone in, the hub is {gap_text(anyway)}. Absences add to that.")
  }

  absorbed = model_absorbed(hub, classes)
  lines.push(if absorbed.is_empty() { "Absorbed: none" } else { "Absorbed: {absorbed.join(", ")}" })
  if not short.is_empty() { lines.push("Minimum cover only: {short.join(", ")}") }
  if not under.is_empty() { lines.push("Below the minimum: {under.join(", ")}") }
  lines
}

pub fn gap_text(gap: (Int, Int)) -> Text {
  if gap.0 == 0 { "{gap.1} h short" } else { "{gap.1} h short, and {gap.0} h under the minimum" }
}
