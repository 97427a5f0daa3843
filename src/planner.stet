// Chooses who learns what. It books one route at a time, first those that ordinary_search.stet
// finds and then those of week_search.stet, and tidies the calendar in between. That gives a good
// plan quickly, but not always the cheapest or the most complete.
import ./absences { Outlook }
import ./booking { Booking }
import ./calendar { Calendar }
import ./hub { Hub }
import ./ordinary_search
import ./seats { Seat }
import ./short_weeks { hours_under }
import ./staffing { Class }
import ./week_search

// What a seat may be kept for: just an ordinary week, or the minimum in the plan's own weeks too.
type Goal = ordinary_week | all_weeks

pub fn plan_ordinary(hub: Hub) -> Calendar {
  claim calendar.keeps_rules(hub, result.classes)

  var classes = List<Class>()
  settle(hub, edit classes, :ordinary_week)
  checked(hub, classes)
}

pub fn plan(hub: Hub) -> Calendar {
  claim calendar.keeps_rules(hub, result.classes)

  // Rule 11 of NOTES.md.
  claim absences.covers_as_well(hub, result.classes, plan_ordinary(hub).classes)
  claim hours_under(hub, result.classes).sum() <= hours_under(hub, plan_ordinary(hub).classes).sum()

  ordinary = plan_ordinary(hub)
  var classes = copy ordinary.classes

  // This ends, since each round lowers the hours under the minimum.
  while add_classes(hub, edit classes, week_search.best_booking) {
    settle(hub, edit classes, :all_weeks)
  }

  fuller = checked(hub, classes)
  is_no_worse = absences.is_covered_as_well(hub, fuller.classes, ordinary.classes)
    and hours_under(hub, fuller.classes).sum() <= hours_under(hub, ordinary.classes).sum()
  if not is_no_worse { panic("the plan is worse than the one for an ordinary week") }
  fuller
}

fn checked(hub: Hub, classes: [Class]) -> Calendar {
  claim calendar.keeps_rules(hub, result.classes)

  Calendar(hub, classes) catch fault { panic("the planner broke a rule: {fault.message}") }
}

// Books what an ordinary week needs, and tidies the calendar.
fn settle(hub: Hub, edit classes: List<Class>, goal: Goal) {
  // Dropping a seat or moving a class frees hours, which may make room for more. This ends, since
  // each booking lowers the risk, no dropped seat raises it, and a class only moves forward.
  loop {
    _ = add_classes(hub, edit classes, ordinary_search.best_booking)
    has_dropped = drop_needless_seats(hub, edit classes, goal)
    has_moved = booking.bring_forward(hub, edit classes)
    if not has_dropped and not has_moved { break }
  }
}

// Books what a search finds until it finds no more. Returns whether it found any. Nothing is kept
// from one choice to the next, since a booking can free an agent or supply a teacher, and so give
// another route more worth, or dates.
fn add_classes(
  hub: Hub,
  edit classes: List<Class>,
  best_booking: fn(Hub, [Class]) -> Booking?,
) -> Bool {
  var has_booked = false
  while best_booking(hub, classes) is some(booked) {
    classes = booked.classes
    has_booked = true
  }

  has_booked
}

// A later choice can make an earlier one pointless. Returns whether any seat was dropped.
fn drop_needless_seats(hub: Hub, edit classes: List<Class>, goal: Goal) -> Bool {
  risk = Outlook(hub, classes).risk()
  under = if goal is :all_weeks { some(hours_under(hub, classes)) } else { none }
  var has_dropped = false
  for at in reverse 0..classes.size {
    for seat in reverse 0..classes[at].trainees.size {
      fewer = seats.without(classes, Seat { class: at, trainee: classes[at].trainees[seat] })
      if under is some(hours) and hours_under(hub, fewer) != hours { continue }
      if Outlook(hub, fewer).risk() == risk and is_allowed(hub, fewer) {
        classes = fewer
        has_dropped = true
      }
    }
  }

  has_dropped
}

fn is_allowed(hub: Hub, classes: [Class]) -> Bool {
  _ = Calendar(hub, classes) catch _ { return false }
  true
}
