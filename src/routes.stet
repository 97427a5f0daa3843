// Works out which courses would let an agent take a kind of call. Dates are left to booking.stet.
import ./hub { Call, Course, Hub }
import ./staffing { Class }

pub data Step { trainee: Size, course: Size }

// Each step comes after those that give its trainee the prerequisites and its teacher the skill.
pub data Route { steps: List<Step> = [] }

// The hours that the route's trainees spend in class.
pub fn Route.hours(self, hub: Hub) -> Int {
  @steps.sum(step => Int(hub.courses[step.course].weeks) * hub.courses[step.course].hours)
}

// The skills that the route gives to one of its trainees.
pub fn Route.skills_for(self, hub: Hub, person: Size) -> List<Size> {
  @steps.filter(step => step.trainee == person).map(step => hub.courses[step.course].skill)
}

// Adds the steps that teach something new.
fn Route.extend(edit self, hub: Hub, steps: [Step]) {
  for step in steps {
    is_taught = @skills_for(hub, step.trainee).has(hub.courses[step.course].skill)
    if not is_taught { @steps.push(step) }
  }
}

// The shortest known route to each skill, by person and then by skill. It's empty for a skill
// that's held already.
pub type Routes { shortest: List<List<Route?>> }

// Starts from the skills that people will have after these classes. Prerequisites may form a
// cycle, as with two languages that are each taught from the other, so this improves the table
// until it settles and doesn't recurse.
pub fn Routes.new(hub: Hub, classes: [Class]) -> Routes {
  var routes = Routes {
    shortest: List.filled(hub.people.size, List<Route?>.filled(hub.skills.size, none)),
  }

  for person in 0..hub.people.size {
    for skill in staffing.final_skills(hub, classes, person) {
      routes.shortest[person][skill] = Route {}
    }
  }

  while routes.improve(hub) {}
  routes
}

fn Routes.improve(edit self, hub: Hub) -> Bool {
  var has_changed = false
  for person in 0..hub.people.size {
    for number, course in hub.courses {
      if @holds(person, course.skill) { continue }
      route = @through(hub, person, number) else continue
      if @shortest[person][course.skill] is some(known) and known.hours(hub) <= route.hours(hub) {
        continue
      }

      @shortest[person][course.skill] = route
      has_changed = true
    }
  }

  has_changed
}

fn Routes.holds(self, person: Size, skill: Size) -> Bool {
  @shortest[person][skill] is some(route) and route.steps.is_empty()
}

fn has_time_for(hub: Hub, person: Size, course: Course) -> Bool {
  course.hours <= hub.people[person].hours and course.weeks <= hub.week_count
}

// The route that ends with a trainee taking this course.
fn Routes.through(self, hub: Hub, trainee: Size, number: Size) -> Route? {
  course = hub.courses[number]
  if not hub.people[trainee].is_agent or not has_time_for(hub, trainee, course) { return none }
  var route = Route {}
  for skill in course.prerequisites { route.extend(hub, (try @shortest[trainee][skill]).steps) }

  teachers =
    course.teachers.filter(teacher => teacher != trainee and has_time_for(hub, teacher, course))
  to_teach = teachers.filter_map(teacher => @shortest[teacher][course.skill])
  route.extend(hub, (try to_teach.min_by(other => other.hours(hub))).steps)
  route.extend(hub, [Step { trainee, course: number }])
  route
}

// One route for each course that teaches the skill, since the shortest may not find dates.
fn Routes.to_skill(self, hub: Hub, agent: Size, skill: Size) -> List<Route> {
  if @holds(agent, skill) { return [Route {}] }
  var routes = List<Route>()
  for number, course in hub.courses {
    if course.skill == skill and @through(hub, agent, number) is some(route) { routes.push(route) }
  }

  routes
}

// Returns no routes for an agent who can take the call already.
pub fn Routes.to_call(self, hub: Hub, agent: Size, call: Call) -> List<Route> {
  var routes = List<Route>()
  for to_language in @to_skill(hub, agent, call.language) {
    for to_product in @to_skill(hub, agent, call.product) {
      var route = copy to_language
      route.extend(hub, to_product.steps)
      if not route.steps.is_empty() { routes.push(route) }
    }
  }

  routes
}
