// Keeps a route back from kept files for each file that isn't kept, as long as one fits the limit.
// Files and recipes are numbered, since the planner tries a removal for nearly every file.

const longest_time = Duration.from_seconds(Int.max_value())

pub data Rule { output: Size, inputs: List<Size>, time: Duration }

// The last rule of a route, and the time of all its steps. The rule's inputs are kept or have
// routes of their own, which never lead back to this one.
data Route { rule: Size, time: Duration }

type Node {
  is_kept: Bool,
  is_owed: Bool = false,     // It was removed, so it mustn't lose its route.
  is_pending: Bool = false,  // `find_routes` is still looking for its route.
  route: Route? = none,
  made_by: List<Size> = [],
  used_by: List<Size> = [],
}

pub type Routes { nodes: List<Node>, rules: List<Rule>, limit: Duration? }

pub fn Routes.new(is_kept: [Bool], take rules: List<Rule>, limit: Duration?) -> Routes {
  var nodes = is_kept.map(kept => Node { is_kept: kept })
  for number, rule in rules {
    nodes[rule.output].made_by.push(number)
    for input in rule.inputs { nodes[input].used_by.push(number) }
  }

  Routes { nodes, rules, limit }
}

pub fn Routes.is_kept(self, file: Size) -> Bool { @nodes[file].is_kept }
pub fn Routes.has_route(self, file: Size) -> Bool { @nodes[file].route is not none }

// Finds routes for these files, which aren't kept. No other file's route may pass through them.
//
// This is Dijkstra's search, in which a rule is on offer once each input is kept or has a route. So
// a loop can only be entered from a kept file. Each file takes its quickest offer, which may miss a
// route that would be quicker overall by sharing steps. Finding that one is NP-hard.
pub fn Routes.find_routes(edit self, files: [Size]) {
  for file in files {
    @nodes[file].route = none
    @nodes[file].is_pending = true
  }

  var offers = Heap<Route>()
  for file in files { @add_offers(@nodes[file].made_by, edit offers) }
  while offers.pop(is_quicker) is some(route) {
    file = @rules[route.rule].output
    if not @nodes[file].is_pending { continue }
    @nodes[file].route = route
    @nodes[file].is_pending = false
    @add_offers(@nodes[file].used_by, edit offers)
  }

  for file in files { @nodes[file].is_pending = false }
}

fn is_quicker(a: Route, b: Route) -> Bool { (a.time, a.rule) < (b.time, b.rule) }

fn Routes.add_offers(self, rules: [Size], edit offers: Heap<Route>) {
  for rule in rules {
    if @nodes[@rules[rule].output].is_pending and @route_by(rule) is some(route) {
      offers.push(route, is_quicker)
    }
  }
}

// Returns none if an input isn't kept and has no route, or if this would take longer than the
// limit.
fn Routes.route_by(self, rule: Size) -> Route? {
  var needed = List<Route>()
  for input in @rules[rule].inputs {
    if not @nodes[input].is_kept { needed.push(try @nodes[input].route) }
  }

  // A sum would stop at the longest Duration, and so pass for one that meets that limit.
  budget = @limit else longest_time
  var time_left = budget - @rules[rule].time
  if needed is [only] {
    time_left -= only.time
  } else if needed.size > 1 {
    // The inputs' routes may share steps, which are run only once.
    for step in @steps_of([rule]) {
      if step != rule { time_left -= @rules[step].time }
    }
  }

  if @limit is not none and time_left < 0s { return none }
  Route { rule, time: budget - time_left }
}

// Lists the rules that have to run for these, each once, and after those that make its inputs.
fn Routes.steps_of(self, goals: [Size]) -> List<Size> {
  var steps = List<Size>(), seen = Set<Size>()
  var stack = List<(Size, Size)>()  // A rule, and how many of its inputs are done.
  for goal in goals {
    if seen.add(goal) { stack.push((goal, 0)) }
    while stack.pop() is some((rule, done)) {
      input = @rules[rule].inputs.get(done) else {
        steps.push(rule)
        continue
      }

      stack.push((rule, done + 1))
      if @nodes[input].route is some(route) and seen.add(route.rule) { stack.push((route.rule, 0)) }
    }
  }

  steps
}

// The rules that remake these files, in order. Each of them has to have a route.
pub fn Routes.steps_to(self, files: [Size]) -> List<Size> {
  @steps_of(files.map(file => @nodes[file].route?.rule else panic("the file has a route")))
}

// Holds on to the route of a file that was removed earlier. Returns false if it has none.
pub fn Routes.try_owe(edit self, file: Size) -> Bool {
  @nodes[file].is_owed = @nodes[file].route is not none
  @nodes[file].is_owed
}

// Stops keeping a file, unless that would leave it or an owed file without a route.
pub fn Routes.try_remove(edit self, file: Size) -> Bool {
  if @nodes[file].made_by.is_empty() { return false }

  affected = @routed_through(file)
  before = affected.map(each => @nodes[each].route)
  @nodes[file].is_kept = false
  @nodes[file].is_owed = true
  @find_routes(affected)
  if affected.all(each => not @nodes[each].is_owed or @nodes[each].route is not none) {
    return true
  }

  @nodes[file].is_kept = true
  @nodes[file].is_owed = false
  for at, each in affected { @nodes[each].route = before[at] }
  false
}

// Returns this file, and those whose routes use it.
fn Routes.routed_through(self, file: Size) -> List<Size> {
  var found = Set.of([file]), waiting: List<Size> = [file]
  while waiting.pop() is some(input) {
    for rule in @nodes[input].used_by {
      output = @rules[rule].output
      if @nodes[output].route?.rule == rule and found.add(output) { waiting.push(output) }
    }
  }

  found.keys()
}
