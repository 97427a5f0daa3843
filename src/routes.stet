// Works out which courses would let an agent take a kind of call. Dates are left to booking.stet.
import ./hub { Call, Course, Hub, is_within }
import ./staffing { Class }

pub data Step { trainee: Size, course: Size }

// Each step comes after those that give its trainee the prerequisites and its teacher the skill.
pub data Route { steps: List<Step> = [] }

// The hours that the route's trainees spend in class.
pub fn Route.hours(self, hub: Hub) -> Int {
  @steps.sum(step => hub.courses[step.course].total_hours())
}

// The same, but another class of a course that the trainee is on already adds nothing.
pub fn Route.new_hours(self, hub: Hub, classes: [Class]) -> Int {
  @steps.sum(step => {
    course = hub.courses[step.course]
    is_on_it = classes.any(class => class.trainees.has(step.trainee) and class.course == course)
    if is_on_it { 0 } else { course.total_hours() }
  })
}

// The skills that the route gives to one of its trainees.
pub fn Route.skills_for(self, hub: Hub, person: Size) -> List<Size> {
  @steps.filter(step => step.trainee == person).map(step => hub.courses[step.course].skill)
}

// The calls that one of its trainees couldn't take after these classes, and could with the route.
pub fn Route.calls_opened(self, hub: Hub, classes: [Class], person: Size) -> List<Size> {
  skills = staffing.final_skills(hub, classes, person)
  before = staffing.calls_taken_with(hub.calls, skills)
  after = staffing.calls_taken_with(hub.calls, skills + @skills_for(hub, person))
  var opened = List<Size>()
  for call in 0..hub.calls.size {
    if after[call] and not before[call] { opened.push(call) }
  }

  opened
}

pub fn Route.seats_any(self, people: Set<Size>) -> Bool {
  @steps.any(step => people.has(step.trainee))
}

fn Route.teaches(self, hub: Hub, person: Size, skill: Size) -> Bool {
  @steps.any(step => step.trainee == person and hub.courses[step.course].skill == skill)
}

// Adds the steps that teach something new.
fn Route.extend(edit self, hub: Hub, steps: [Step]) {
  for step in steps {
    if not @teaches(hub, step.trainee, hub.courses[step.course].skill) { @steps.push(step) }
  }
}

pub fn Route.followed_by(self, hub: Hub, next: Route) -> Route {
  var route = copy self
  route.extend(hub, next.steps)
  route
}

// A way to a call in which one step is to be taught by someone who's first trained for it, and who
// isn't chosen yet. `rest` is the way to the call's other half.
pub data UntaughtRoute { prerequisites: Route, step: Step, rest: Route }

// The route without that teacher's training.
pub fn UntaughtRoute.without_teacher(self, hub: Hub) -> Route {
  Route { steps: @prerequisites.steps + [@step] }.followed_by(hub, @rest)
}

pub type Routes {
  // The shortest known route to each skill, by person and then by skill. It's empty for a skill
  // that's held already.
  shortest: List<List<Route?>>,
  // Whether a step may teach a skill that its trainee has a seat for, to get it sooner.
  has_moves: Bool,
  // Of two routes that take as long, one that seats none of these agents counts as the shorter.
  avoided: Set<Size>,
}

// Starts from the skills that people will have after these classes. Prerequisites may form a
// cycle, as with two languages that are each taught from the other, so this improves the table
// until it settles and doesn't recurse.
pub fn Routes.new(
  hub: Hub,
  classes: [Class],
  has_moves: Bool = false,
  take avoided: Set<Size> = Set(),
) -> Routes {
  var routes = Routes {
    shortest: List.filled(hub.people.size, List<Route?>.filled(hub.skills.size, none)),
    has_moves,
    avoided,
  }

  for person in 0..hub.people.size {
    for skill in staffing.final_skills(hub, classes, person) {
      routes.shortest[person][skill] = Route {}
    }
  }

  while routes.improve(hub) {}
  routes
}

fn Routes.improve(edit self, hub: Hub) -> Bool {
  var has_changed = false
  for person in 0..hub.people.size {
    for number, course in hub.courses {
      if @holds(person, course.skill) { continue }
      route = @through(hub, person, number) else continue
      if @shortest[person][course.skill] is some(known) and @cost(hub, known) <= @cost(hub, route) {
        continue
      }

      @shortest[person][course.skill] = route
      has_changed = true
    }
  }

  has_changed
}

fn Routes.cost(self, hub: Hub, route: Route) -> (Int, Bool) {
  (route.hours(hub), route.seats_any(@avoided))
}

fn Routes.holds(self, person: Size, skill: Size) -> Bool {
  @shortest[person][skill] is some(route) and route.steps.is_empty()
}

fn Routes.could_learn(self, hub: Hub, person: Size, skill: Size) -> Bool {
  if @has_moves { not hub.people[person].skills.has(skill) } else { not @holds(person, skill) }
}

fn has_time_for(hub: Hub, person: Size, course: Course) -> Bool {
  course.hours <= hub.people[person].hours and course.weeks <= hub.week_count
}

// Booking would refuse a course that's beyond a limit, and it mustn't hide a longer one that isn't.
fn may_study(hub: Hub, trainee: Size, course: Course) -> Bool {
  study = hub.people[trainee].study
  is_within(course.hours, study.weekly) and is_within(course.total_hours(), study.total)
}

fn teachers_for(hub: Hub, trainee: Size, course: Course) -> List<Size> {
  course.teachers.filter(teacher => teacher != trainee and has_time_for(hub, teacher, course))
}

// `start`, and then the shortest way to each of a course's other prerequisites. Returns none if the
// trainee can't take the course, whoever teaches it.
fn Routes.up_to(self, hub: Hub, trainee: Size, course: Course, start: Route = Route {}) -> Route? {
  if not hub.people[trainee].is_agent or not has_time_for(hub, trainee, course) { return none }
  if not may_study(hub, trainee, course) { return none }
  var route = copy start
  for skill in course.prerequisites {
    if start.teaches(hub, trainee, skill) { continue }
    route.extend(hub, (try @shortest[trainee][skill]).steps)
  }

  route
}

// The route that ends with a trainee taking this course. It begins with `start`, and takes the
// shortest way to whatever else the course needs.
pub fn Routes.through(
  self,
  hub: Hub,
  trainee: Size,
  number: Size,
  start: Route = Route {},
) -> Route? {
  course = hub.courses[number]
  var route = try @up_to(hub, trainee, course, start)
  teachers = teachers_for(hub, trainee, course)
  if not teachers.any(teacher => start.teaches(hub, teacher, course.skill)) {
    to_teach = teachers.filter_map(teacher => @shortest[teacher][course.skill])
    route.extend(hub, (try to_teach.min_by(other => @cost(hub, other))).steps)
  }

  route.extend(hub, [Step { trainee, course: number }])
  route
}

// One route for each course that teaches the skill, since the shortest may not find dates.
pub fn Routes.to_skill(self, hub: Hub, agent: Size, skill: Size) -> List<Route> {
  var routes = List<Route>()
  if @holds(agent, skill) { routes.push(Route {}) }
  if not @could_learn(hub, agent, skill) { return routes }
  for number, course in hub.courses {
    if course.skill == skill and @through(hub, agent, number) is some(route) { routes.push(route) }
  }

  routes
}

// For each course that teaches the skill, the shortest route, and one for each way to get any one
// of its prerequisites.
fn Routes.detours_to_skill(self, hub: Hub, agent: Size, skill: Size) -> List<Route> {
  if not @could_learn(hub, agent, skill) { return [] }
  var routes = List<Route>()
  for number, course in hub.courses {
    if course.skill != skill { continue }
    starts = course.prerequisites.flat_map(needed => @to_skill(hub, agent, needed)) + [Route {}]
    for start in starts {
      if @through(hub, agent, number, start) is some(route) { routes.push_unique(route) }
    }
  }

  routes
}

// Returns no routes for an agent who can take the call already, unless a move is possible.
pub fn Routes.to_call(self, hub: Hub, agent: Size, call: Call) -> List<Route> {
  joined(hub, @to_skill(hub, agent, call.language), @to_skill(hub, agent, call.product))
}

// The other routes that compete with those of `to_call`, which they may repeat. Either half of the
// call may come first, and that half may reach one prerequisite by any course, not just the
// shortest.
pub fn Routes.detours_to_call(self, hub: Hub, agent: Size, call: Call) -> List<Route> {
  [(call.language, call.product), (call.product, call.language)].flat_map(((first, second)) => {
    joined(hub, @detours_to_skill(hub, agent, first), @to_skill(hub, agent, second))
  })
}

// The ways to any of these calls that begin with a course whose teachers aren't all qualified yet.
pub fn Routes.untaught_routes(self, hub: Hub, agent: Size, calls: Set<Size>) -> Set<UntaughtRoute> {
  var found = Set<UntaughtRoute>()
  for number, course in hub.courses {
    if not @could_learn(hub, agent, course.skill) { continue }
    if not course.teachers.any(teacher => @could_learn(hub, teacher, course.skill)) { continue }
    prerequisites = @up_to(hub, agent, course) else continue
    if prerequisites.teaches(hub, agent, course.skill) { continue }
    step = Step { trainee: agent, course: number }
    for call in calls {
      Call { language, product, .. } = hub.calls[call]
      if course.skill != language and course.skill != product { continue }
      for rest in @to_skill(hub, agent, if course.skill == language { product } else { language }) {
        found.add(UntaughtRoute { prerequisites: copy prerequisites, step, rest })
      }
    }
  }

  found
}

// Each way to qualify one of a course's teachers, or to qualify them sooner.
pub fn Routes.to_teach(self, hub: Hub, number: Size) -> List<Route> {
  course = hub.courses[number]
  course.teachers
    .filter(teacher => has_time_for(hub, teacher, course))
    .flat_map(teacher => @to_skill(hub, teacher, course.skill))
    .filter(route => not route.steps.is_empty())
}

// Each of the first routes, followed by each of the second.
pub fn joined(hub: Hub, firsts: [Route], seconds: [Route]) -> List<Route> {
  var routes = List<Route>()
  for first in firsts {
    for second in seconds {
      route = first.followed_by(hub, second)
      if not route.steps.is_empty() { routes.push(route) }
    }
  }

  routes
}
