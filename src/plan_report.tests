import ./fixtures { anouk, call, leave_in, peak_in, small_hub }
import ./model
import ./planner
import ./printed { lines_from, report_on }

// Each week that comes straight after a class, in order.
fn end_weeks(classes: [Class]) -> List<Int> {
  Set.of(classes.map(class => class.first_week + class.course.weeks)).keys().sorted()
}

fn over_by(classes: [Class], week: Int) -> List<Class> {
  classes.filter(class => class.first_week + class.course.weeks <= week)
}

test "the calendar, the absences after each course and the short weeks" {
  var hub = small_hub()
  hub.people[anouk].leave = [leave_in(0)]
  hub.calls[1] = call(fixtures.german, fixtures.returns, 80, 30)
  hub.calls[1].special_weeks = [peak_in(5, 130)]
  hub.calls[1].special_weeks[0].demand.minimum = 30
  expect lines_from("TRAINING", hub) == [
    "TRAINING CALENDAR (2027-01-11 to 2027-03-19)",
    "  #  From        To          Course   h/week  Teacher  Trainees",
    "  1  2027-01-11  2027-01-22  Billing      10  Carla    Bram",
    "  Trainees spend 20 h in class in all.",
    "",
    "ABSENCES AFTER EACH COURSE (in an ordinary week, with nobody in class or on leave)",
    "  From 2027-01-25, after #1 Billing",
    "    Newly absorbed: Anouk",
    "    Absorbed: Anouk, Bram, Carla, Dirk",
    "",
    "WEEKS THAT FALL SHORT (with their leave, peaks and classes)",
    "  2027-01-11 to 2027-01-15: 30 h short, and 20 h under the minimum for Dutch billing",
    "  2027-02-15 to 2027-02-19: 10 h short; the minimum holds",
    "",
    "ABSENCES THAT SOME WEEKS CAN'T ABSORB (with their leave, peaks and classes)",
    "  2027-01-11 to 2027-01-22: Bram (10 h short), Carla (10 h short), Dirk (20 h short)",
    "  2027-02-15 to 2027-02-19: Anouk (30 h short), Bram (40 h short), Carla (40 h short),",
    "      Dirk (40 h short)",
    "",
    "AT THE END OF THE PLAN",
    "  Every kind of call has cover when any one agent is away.",
    "  Weeks still under the minimum: 1 (20 h in all)",
  ]
}

test "the calls that a class leaves unanswered are shown" {
  var hub = small_hub()
  hub.calls[0].usual.full = 34
  hub.courses[0].teachers = [anouk]
  expect lines_from("WEEKS", hub)[1]
    == "  2027-01-11 to 2027-01-22: 4 h short, 4 h of it for classes; the minimum holds"
}

test "a plan promises full cover exactly when the model finds no gap" (seed: u64) {
  hub = model.random_hub(seed)
  plan = planner.plan(hub)
  var has_gap = model.ordinary_gap(hub, plan.classes, none) != (0, 0)
  for person in 0..hub.people.size {
    if model.ordinary_gap(hub, plan.classes, person) != (0, 0) { has_gap = true }
  }

  expect report_on(hub, plan).contains("Every kind of call has cover") == not has_gap
}

test "a long class that starts first isn't counted after a short one that ends first" {
  var hub = small_hub()
  hub.courses[1].teachers = [anouk]
  long = fixtures.class_of(hub.courses[1], 0, anouk, [fixtures.carla])
  short = fixtures.class_of(hub.courses[0], 1, fixtures.carla, [fixtures.dirk])
  expect describe_progress(hub, Calendar(hub, [long, short])).lines() == [
    "ABSENCES AFTER EACH COURSE (in an ordinary week, with nobody in class or on leave)",
    "  From 2027-02-01, after #1 Billing",
    "    Absorbed: Bram, Carla, Dirk",
    "    Below the minimum: Anouk (20 h under)",
    "  From 2027-02-08, after #2 Dutch",
    "    Newly absorbed: Anouk",
    "    Absorbed: Anouk, Bram, Carla, Dirk",
  ]
}

test "the groups that a plan says it leaves fragile are the model's" (seed: u64) {
  hub = model.random_hub(seed)
  plan = planner.plan(hub)
  findings = printed.findings_in(printed.section(report_on(hub, plan), "AT THE END"))
  expect findings.sorted() == printed.model_findings(hub, plan.classes).sorted()
}

test "the calendar that's printed is the plan's, and keeps the rules" (seed: u64) {
  hub = model.random_hub(seed)
  plan = planner.plan(hub)
  classes = printed.classes_in(hub, report_on(hub, plan))
  expect classes == plan.classes.map(class => Class { ..class, trainees: class.trainees.sorted() })
  expect model.is_allowed(hub, classes)
  var hours = 0
  for class in classes {
    for _ in class.trainees { hours += Int(class.course.weeks) * class.course.hours }
  }

  expect classes.is_empty() or report_on(hub, plan).contains("Trainees spend {hours} h in class")
}

test "every line on absences is the model's, and counts the classes that are over" (seed: u64) {
  hub = model.random_hub(seed)
  text = report_on(hub, planner.plan(hub))
  classes = printed.classes_in(hub, text)
  expect printed.section(text, "ABSENCES TODAY").map(line => "{line.trim()}")
    == printed.model_absences(hub, [])
  var lines = printed.section(text, "ABSENCES AFTER").map(line => "{line.trim()}")
  for week in end_weeks(classes) {
    (earlier, counted) = (over_by(classes, week - 1), over_by(classes, week))
    titles = List.filled_by(counted.size, at => "#{at + 1} {classes[at].course.name}")
    heading = lines.remove(0)
    expect heading.ends_with(", after {titles[earlier.size..].join(", ")}")
    expect printed.day_of(hub, heading.trim_prefix("From ")) == 7 * week
    before = printed.model_absorbed(hub, earlier)
    newly = printed.model_absorbed(hub, counted).filter(name => not before.has(name))
    if not newly.is_empty() {
      expect lines.remove(0) == "Newly absorbed: {newly.join(", ")}"
    }

    for line in printed.model_absences(hub, counted) { expect lines.remove(0) == line }
  }

  expect lines.is_empty()
}

test "a week is listed as short exactly when the model says so, and by as much" (seed: u64) {
  hub = model.each_hub(seed)
  plan = planner.plan(hub)
  var notes = List<Text>.filled(hub.week_count, "")
  for line in printed.section(report_on(hub, plan), "WEEKS") {
    (from, to) = (printed.day_of(hub, line[2..]), printed.day_of(hub, line[16..]))
    for week in from / 7..=to / 7 { notes[week] += line[28..] }
  }

  for week, note in notes {
    gap = model.week_gap(hub, plan.classes, week)
    for_classes = gap.1 - model.week_gap(hub, over_by(plan.classes, week), week).1
    if gap == (0, 0) {
      expect note == ""
    } else if gap.0 > 0 {
      (hours, some(calls)) =
        note.cut_text(", and {gap.0} h under the minimum for ") else panic("no minimum in {note}")
      cause = if for_classes > 0 { ", {for_classes} h of it for classes" } else { "" }
      expect hours == "{gap.1} h short{cause}"
      titles = List.filled_by(hub.calls.size, at => hub.call_name(at))
      expect calls.split_text(" + ").all(title => titles.has(title))
    } else if for_classes > 0 {
      expect note == "{gap.1} h short, {for_classes} h of it for classes; the minimum holds"
    } else {
      expect note == "{gap.1} h short; the minimum holds"
    }
  }
}

test "an agent is listed for a week exactly when it lacks the cover that they're said to have" (
  seed: u64,
) {
  hub = model.each_hub(seed)
  plan = planner.plan(hub)
  var listed = List<Text>.filled(hub.week_count, "")
  for line in printed.section(report_on(hub, plan), "ABSENCES THAT") {
    (from, to) = (printed.day_of(hub, line[2..]), printed.day_of(hub, line[16..]))
    expect from % 7 == 0 and to % 7 == 4
    expect from == 0 or listed[from / 7 - 1] != line[28..]
    for week in from / 7..=to / 7 { listed[week] += line[28..] }
  }

  for week, line in listed {
    finished = over_by(plan.classes, week)
    absorbed = printed.model_absorbed(hub, finished)
    ordinary = model.ordinary_gaps(hub, finished)
    anyway = model.week_gap(hub, plan.classes, week)
    var entries = List<Text>()
    for number, person in hub.people {
      is_below_minimum = ordinary[number].0 > ordinary[hub.people.size].0
      if is_below_minimum { continue }
      gap = model.week_gap(hub, plan.classes, week, number)
      if gap.0 > anyway.0 {
        entries.push("{person.name} ({gap.0 - anyway.0} h under)")
      } else if gap.1 > anyway.1 and absorbed.has(person.name) {
        entries.push("{person.name} ({gap.1 - anyway.1} h short)")
      }
    }

    expect line == entries.join(", ")
  }
}

test "the last line counts the weeks that the model finds under their minimum" (seed: u64) {
  hub = model.each_hub(seed)
  plan = planner.plan(hub)
  text = report_on(hub, plan)
  weeks = List.filled_by(hub.week_count, week => model.week_gap(hub, plan.classes, week).0)
  if weeks.sum() == 0 {
    expect not text.contains("Weeks still")
  } else {
    count = weeks.count(hours => hours > 0)
    expect text.ends_with("\n  Weeks still under the minimum: {count} ({weeks.sum()} h in all)\n")
  }
}

test "a week under the minimum names every call that's to blame" {
  var hub = small_hub()
  hub.people[anouk].leave = [leave_in(0)]
  hub.calls[1].special_weeks = [peak_in(0, 121)]
  expect describe_week(hub, [], 0)
    == "31 h short, and 21 h under the minimum for Dutch billing + German returns"
}

test "a week under the minimum says what its classes cost above the minimum" {
  var hub = small_hub()
  hub.people[anouk].leave = [leave_in(0)]
  hub.calls[1].usual.full = 102
  class = fixtures.class_of(hub.courses[0], 0, fixtures.carla, [fixtures.bram])
  expect describe_week(hub, [class], 0)
    == "32 h short, 2 h of it for classes, and 20 h under the minimum for Dutch billing"
}

test "classes that end in the same week get one list of absences, which counts them all" {
  hub = small_hub()
  long = fixtures.class_of(hub.courses[1], 0, fixtures.bram, [fixtures.dirk])
  short = fixtures.class_of(hub.courses[0], 2, anouk, [fixtures.bram])
  expect describe_progress(hub, Calendar(hub, [long, short])).lines()[1..] == [
    "  From 2027-02-08, after #1 Dutch, #2 Billing",
    "    Newly absorbed: Anouk",
    "    Absorbed: Anouk, Bram, Carla, Dirk",
  ]
}

test "a seat is listed for the hours that it saves, and those of the seats that build on it" {
  var hub = small_hub()
  hub.people.push(fixtures.agent("Eva", [fixtures.dutch, fixtures.billing]))
  for away in [anouk, fixtures.eva] { hub.people[away].leave = [leave_in(8)] }
  hub.people[fixtures.bram].leave = [leave_in(8)]
  hub.calls.truncate(1)
  hub.calls[0].special_weeks = [peak_in(3, 90)]
  hub.courses[1].hours = 5
  classes = [
    fixtures.class_of(hub.courses[0], 0, anouk, [fixtures.bram]),
    fixtures.class_of(hub.courses[0], 4, fixtures.bram, [fixtures.dirk]),
    fixtures.class_of(hub.courses[1], 4, fixtures.bram, [fixtures.dirk]),
  ]

  // Bram saves 10 h of the peak himself, and teaches Dirk, who's alone in week 8.
  expect describe_extra_seats(hub, Calendar(hub, classes)).lines() == [
    "SEATS THAT AN ORDINARY WEEK DOESN'T NEED",
    "  Without Bram in #1 Billing: 30 h more under the minimum",
    "  Without Dirk in #2 Billing: 20 h more under the minimum",
    "  Without Dirk in #3 Dutch: 20 h more under the minimum",
  ]
}

test "a seat is listed exactly when the model finds that only the plan's weeks need it" (
  seed: u64,
) {
  hub = model.each_hub(seed)
  text = report_on(hub, planner.plan(hub))
  classes = printed.classes_in(hub, text)
  (gaps, under) = (model.ordinary_gaps(hub, classes), model.hours_under(hub, classes))
  var lines = List<Text>()
  for at, class in classes {
    for trainee in class.trainees {
      fewer = model.without_chain(hub, classes, at, trainee)
      more = model.hours_under(hub, fewer) - under
      if more <= 0 or model.ordinary_gaps(hub, fewer) != gaps { continue }
      seat = "{hub.people[trainee].name} in #{at + 1} {class.course.name}"
      lines.push("  Without {seat}: {more} h more under the minimum")
    }
  }

  expect printed.section(text, "SEATS") == lines
  expect text.contains("in class in all.\n\nSEATS") == not lines.is_empty()
}

test "volunteers are marked, and follow the planner's trainees in the file's order" (seed: u64) {
  hub = model.with_wishes(model.each_hub(seed), seed)
  plan = planner.plan(hub)
  text = report_on(hub, plan)
  classes = model.with_volunteers(hub, plan.classes)
  for at, class in classes {
    chosen = plan.classes[at].trainees.sorted()
    entries = chosen.map(agent => "person{agent}")
      + class.trainees[chosen.size..].map(agent => "person{agent} (volunteer)")
    expect printed.section(text, "TRAINING")[at + 1].ends_with("  {entries.join(", ")}")
  }

  expect model.is_allowed(hub, printed.classes_in(hub, text))
  hours = classes.sum(class => class.trainees.size * class.course.weeks * class.course.hours)
  expect classes.is_empty() or text.contains("Trainees spend {hours.with_commas()} h in class")
}

test "the section on seats ignores volunteers, and the rest count them like anyone" (seed: u64) {
  hub = model.each_hub(seed)
  keen = model.with_wishes(hub, seed)
  plan = planner.plan(keen)
  text = report_on(keen, plan)
  expect printed.section(text, "SEATS") == printed.section(report_on(hub, plan), "SEATS")
  as_trainees = report_on(hub, Calendar(hub, model.with_volunteers(keen, plan.classes)))
  for heading in [
    "DEMAND", "ABSENCES TODAY", "ABSENCES AFTER", "WEEKS", "ABSENCES THAT", "AT THE",
  ] {
    expect printed.section(text, heading) == printed.section(as_trainees, heading)
  }
}

test "the calendar ends with just the wishes that the model leaves unmet" (seed: u64) {
  hub = model.with_wishes(model.each_hub(seed), seed)
  text = report_on(hub, planner.plan(hub))
  classes = printed.classes_in(hub, text)
  var unmet = List<Text>()
  for number, person in hub.people {
    for skill in person.wants {
      if model.knows(hub, classes, number, skill, hub.week_count) { continue }
      unmet.push("{person.name} (skill{skill})")
    }
  }

  if unmet.is_empty() {
    expect not text.contains("Still waiting")
  } else {
    expect printed.section(text, "TRAINING").last()
      == some("  Still waiting for a seat: {unmet.join(", ")}")
  }
}

test "a long list of unmet wishes is wrapped" {
  var hub = small_hub()
  hub.courses = []
  for edit person in hub.people { person.wants = [3, 2, 1, 0] }
  expect lines_from("TRAINING", hub)[1..5] == [
    "  No classes.",
    "  Still waiting for a seat: Anouk (returns), Anouk (German), Bram (billing), Carla (Dutch),",
    "      Dirk (billing), Dirk (Dutch)",
    "",
  ]
}
