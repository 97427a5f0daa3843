// Books many routes around the same calendar. Routes often begin alike, so each way to begin is
// booked just once.
import ./booking { Booking }
import ./hub { Hub }
import ./moves
import ./routes { Route, Step }
import ./spare_time { SpareTime }
import ./staffing { Class }

// The calendar once some steps are booked, and what's known of the steps that could come next.
type Draft {
  classes: List<Class>,
  end: Int = 0,  // of its last step
  spare: SpareTime = SpareTime(),
  next: Map<Step, Size> = Map(),                  // a position in the list of drafts
  no_dates_until: Map<Step, Int> = Map(),         // the latest end that has been tried in vain
  availability: Map<Size, Availability> = Map(),  // by course
}

type Availability =
  | available           // A course has a free seat, or a teacher with the hours.
  | tied_up(Set<Size>)  // Someone would have to take over one of these calls to free a teacher.

// How far a route got. `draft` is the position of the last draft that it reached.
type Progress =
  | booked(draft: Size, end: Int)
  | stuck(draft: Size, step: Step)  // This step has no dates that end in time.

pub type Drafts {
  hub: read Hub,
  classes: [Class],
  met_weeks: Set<Int>,
  drafts: List<Draft>,
  starts: Map<List<Step>, Size>,  // drafts with no step booked, by the steps that give up a seat
}

// A caller can save time by giving any weeks that are known to meet their minimum.
pub fn Drafts.new(hub: Hub, classes: [Class], take met_weeks: Set<Int> = Set()) -> Drafts {
  var drafts = Drafts { hub, classes, met_weeks, drafts: [], starts: Map() }
  _ = drafts.start([])
  drafts
}

// Gives each step the earliest dates that keep the rules. Returns none if a step has none. A
// trainee who has a seat for a step's skill gives it up, and the step has to end sooner than it
// would have.
//
// A caller can save time by giving the last end that's any use for each step.
pub fn Drafts.book(edit self, route: Route, latest_ends: [Int] = []) -> Booking? {
  if @waits_for_busy_teachers(route) { return none }
  :booked(draft, end) = @follow(route, latest_ends) else return none
  Booking { classes: moves.without_placeholders(@drafts[draft].classes), end }
}

// When a route would end, if it has dates that end in time.
pub fn Drafts.end_of(edit self, route: Route, latest_end: Int = Int.max_value()) -> Int? {
  latest_ends = route.steps.map(_ => min(latest_end, @hub.week_count))
  :booked(_, end) = @follow(route, latest_ends) else return none
  end
}

// The step at which a route stops, if its trainee has the hours and it only lacks a teacher.
pub fn Drafts.untaught_step(edit self, route: Route) -> Step? {
  :stuck(at, step) = @follow(route, []) else return none
  is_allowed =
    booking.fits_total_limits(@hub, @drafts[at].classes, [step.trainee], @hub.courses[step.course])
  if is_allowed and @has_time_in(at, step, 0, @hub.week_count) { step } else { none }
}

// Whether a step's trainee has the hours for its course between two weeks, whoever teaches it.
pub fn Drafts.has_time(edit self, step: Step, from: Int, latest_end: Int) -> Bool {
  @has_time_in(@start([step]), step, from, latest_end)
}

fn Drafts.has_time_in(edit self, at: Size, step: Step, from: Int, latest_end: Int) -> Bool {
  edit draft = @drafts[at]
  course = @hub.courses[step.course]
  start = draft.spare.first_start(@hub, draft.classes, [step.trainee], course, from, latest_end)
  @save_memory(at)
  start is not none
}

// Whether a later step has no teacher with the hours, and those before it can't free one. Knowing
// that saves booking them.
fn Drafts.waits_for_busy_teachers(edit self, route: Route) -> Bool {
  start = @start(route.steps)
  for at in 1..route.steps.size {
    :tied_up(calls) = @availability(start, route.steps[at].course) else continue
    before = Route { steps: copy route.steps[..at] }
    might_free = before.steps.any(step => {
      new_skill = @hub.courses[step.course].skill
      skills =
        staffing.final_skills(@hub, @classes, step.trainee) + before.skills_for(@hub, step.trainee)
      calls.any(number => {
        halves = [@hub.calls[number].language, @hub.calls[number].product]
        halves.has(new_skill) and halves.all(half => skills.has(half))
      })
    })

    if not might_free { return true }
  }

  false
}

fn Drafts.availability(edit self, at: Size, number: Size) -> Availability {
  (hub, course) = (@hub, @hub.courses[number])
  edit draft = @drafts[at]
  if draft.availability.get(number) is some(known) { return known }
  has_free_seat =
    draft.classes.any(class => class.course == course and class.trainees.size < course.seats)
  is_available = has_free_seat or course.teachers.any(teacher => {
    draft.spare.first_start(hub, draft.classes, [teacher], course, 0, hub.week_count) is not none
  })

  found: Availability = if is_available {
    :available
  } else {
    :tied_up(draft.spare.calls_that_need(hub, draft.classes, course.teachers))
  }

  draft.availability[number] = found
  @save_memory(at)
  found
}

// There can be thousands of drafts, so just the first, which is used most, keeps its rotas.
fn Drafts.save_memory(edit self, at: Size) {
  if at > 0 { @drafts[at].spare.drop_rotas() }
}

// Books a route's steps in order, until one has no dates.
fn Drafts.follow(edit self, route: Route, latest_ends: [Int]) -> Progress {
  var draft = @start(route.steps), end = 0
  for at, step in route.steps {
    var latest_end = latest_ends.get(at) else @hub.week_count
    if moves.slower_seat(@hub, @classes, step) is some(seat) {
      latest_end = min(latest_end, @classes[seat.class].end() - 1)
    }

    next = @add_step(draft, step, latest_end) else return :stuck(draft, step)
    if @drafts[next].end > latest_end { return :stuck(draft, step) }
    (draft, end) = (next, max(end, @drafts[next].end))
  }

  :booked(draft, end)
}

// Seats are given up before any step is booked, since they free hours.
fn Drafts.start(edit self, steps: [Step]) -> Size {
  moving = steps.filter(step => moves.slower_seat(@hub, @classes, step) is not none)
  if @starts.get(moving) is some(known) { return known }
  var classes = copy @classes
  for step in moving { moves.give_up_seat(@hub, edit classes, step) }
  @starts[moving] = @drafts.size
  @drafts.push(Draft { classes })
  @drafts.size - 1
}

// The draft after one more step. One that was found before may end after `latest_end`.
fn Drafts.add_step(edit self, at: Size, step: Step, latest_end: Int) -> Size? {
  (hub, number) = (@hub, @drafts.size)
  edit draft = @drafts[at]
  if draft.next.get(step) is some(known) { return known }
  if draft.no_dates_until.get(step) is some(tried) and tried >= latest_end { return none }
  var classes = copy draft.classes
  end = booking.enroll(
    hub,
    edit classes,
    edit draft.spare,
    [step.trainee],
    hub.courses[step.course],
    latest_end,
    @met_weeks,
  )

  if end is some(week) {
    draft.next[step] = number
    @drafts.push(Draft { classes, end: week })
  } else {
    draft.no_dates_until[step] = latest_end
  }

  @save_memory(at)
  @drafts[at].next.get(step)
}
