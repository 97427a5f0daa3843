// Reads a report's text back, and compares it with the model.
import ./hub { Hub }
import ./model
import ./staffing { Class }

// The lines below a heading, with each wrapped list on one line again.
pub fn section(report: Str, heading: Str) -> List<Text> {
  block = report.split_text("\n\n").first_where(block => block.starts_with(heading)) else return []
  var lines = List<Text>()
  for line in block.lines()[1..] {
    if lines.last() is some(last) and last.ends_with(",") {
      lines[lines.size - 1].add(" {line.trim()}")
    } else {
      lines.push(line)
    }
  }

  lines
}

// One group's line, one of its causes (a name, or "everyone in") and the hours that are short.
pub type Finding = (Text, Text, Int)

pub fn findings_in(lines: [Text]) -> List<Finding> {
  var findings = List<Finding>(), group = ""
  for line in lines {
    if not line.starts_with("    ") { group = line.trim() }
    (number, some(rest)) = line.trim().cut_text(" h short with") else continue
    hours = number.to_int() else panic("no hours in {line}")
    for cause in rest.trim_prefix("out").trim_prefix(" any one of").split(',') {
      findings.push((copy group, "{cause.trim()}", hours))
    }
  }

  findings
}

pub fn model_findings(hub: Hub, classes: [Class]) -> List<Finding> {
  var shortfalls = model.shortfalls(hub, classes, none)
  for person in 0..hub.people.size { shortfalls.append(model.shortfalls(hub, classes, person)) }
  shortfalls.map(short => {
    cause = if short.away is some(agent) { "{hub.people[agent].name}" } else { "everyone in" }
    (group_line(hub, short), cause, short.hours)
  })
}

fn group_line(hub: Hub, short: model.Shortfall) -> Text {
  calls = short.calls.map(at => copy hub.calls[at])
  title = calls.map(call => "{hub.skills[call.language]} {hub.skills[call.product]}").join(" + ")
  supply = short.takers.sum(person => Int(hub.people[person].hours))
  takers = match short.takers.size {
    0 => "nobody can take it"
    1 => "only {hub.people[short.takers[0]].name} can take it ({supply} h)"
    else => "{short.takers.size} agents can take it ({supply} h)"
  }

  "{title}: {calls.sum(call => Int(call.usual.full))} h a week, and {takers}"
}
