// Finds a way for each arrow that goes round the steps, and keeps off other arrows where it can.
import ../chart/chart { Chart, Step }
import ./geometry { Point, Route }
import ./grid { Grid }
import ./tracks { Heading, Junction, Port, ports_of, reach }

// These are in tracks, so a route will go six tracks out of its way to save a bend.
const bend_cost = 6
const crossing_cost = 5
const sharing_cost = 40
const side_port_cost = 8

// The best way for a long arrow across many others can take a search of the whole map, and the page
// waits for that at each edit. So the arrows share this many tries, and one that has used up its
// share starts again in more haste, until at last no toll can turn it aside.
const tries_to_share = 200_000
const hastes = [1, 2, 4]
const most_haste = 64

pub fn route_arrows(chart: Chart, grid: Grid) -> List<Route> {
  ends = chart.arrows.map(arrow => (chart.steps[arrow.from], chart.steps[arrow.to]))

  // Short arrows go first, so that they get the straight ways.
  spans = ends.map(((from, to)) => span(middle(grid, from), middle(grid, to)))
  order = List.filled_by(ends.size, arrow => arrow).sorted_by(arrow => spans[arrow])

  var mesh = Mesh(chart, grid), ways = List<Way>()
  for arrow in order {
    (from, to) = ends[arrow]
    trip = Trip {
      exits: mesh.clearest(ports_of(grid, from), is_for_head: false),
      entries: mesh.clearest(ports_of(grid, to), is_for_head: true),
      goal: middle(grid, to),
    }

    way = mesh.find_way(trip, most_tries: tries_to_share / ends.size + spans[arrow])
    mesh.occupy(way)
    ways.push(way)
  }

  var routes = List.filled(ends.size, Route { points: [] })
  for at, way in ways {
    routes[order[at]] = way.route(stops_short: mesh.has_neighbor(way.entry))
  }

  routes
}

fn middle(grid: Grid, step: Step) -> Junction { Junction.at(grid.center(step.place)) }

fn span(from: Junction, to: Junction) -> Int { (from.x - to.x).abs() + (from.y - to.y).abs() }

// A junction, and the heading on which a route comes to it.
data Stop { junction: Junction, heading: Heading }

data Way { exit: Port, stops: List<Stop>, entry: Port }

fn Way.heading_after(self, at: Size) -> Heading {
  @stops.get(at + 1)?.heading else @entry.side.opposite()
}

fn Way.route(self, stops_short: Bool = false) -> Route {
  var points: List<Point> = [@exit.edge]
  for at, stop in @stops {
    if stop.heading != @heading_after(at) { points.push(stop.junction.point()) }
  }

  points.push(if stops_short { @entry.threshold } else { @entry.edge })
  Route { points }
}

data Traffic { is_covered: Bool = false, level: Int = 0, upright: Int = 0 }

// `traffic` is what's at each junction, row by row. `heads` and `tails` are the ports in use.
data Mesh {
  width: Int,
  height: Int,
  traffic: List<Traffic>,
  heads: List<Port> = [],
  tails: List<Port> = [],
}

fn Mesh.new(chart: Chart, grid: Grid) -> Mesh {
  corner = Junction.at(Point { x: grid.width(), y: grid.height() })
  var mesh = Mesh {
    width: corner.x,
    height: corner.y,
    traffic: List.filled(corner.x * corner.y, Traffic {}),
  }

  for step in chart.steps {
    for dx in -reach(step, :left)..=reach(step, :right) {
      for dy in -reach(step, :up)..=reach(step, :down) {
        index = mesh.index_of(middle(grid, step).ahead(:right, dx).ahead(:down, dy))
        mesh.traffic[index].is_covered = true
      }
    }
  }

  mesh
}

fn Mesh.index_of(self, junction: Junction) -> Int { junction.y * @width + junction.x }

fn Mesh.is_open(self, junction: Junction) -> Bool {
  0 < junction.x < @width
    and 0 < junction.y < @height
    and not @traffic[@index_of(junction)].is_covered
}

fn Mesh.has_neighbor(self, port: Port) -> Bool {
  @heads.any(other => other.is_beside(port)) or @tails.any(other => other.is_beside(port))
}

// The open ports where an arrow's end would least crowd an arrowhead.
fn Mesh.clearest(self, ports: [Port], is_for_head: Bool = false) -> List<Port> {
  open = ports.filter(port => @is_open(port.junction))
  least = open.map(port => @crowding(port, is_for_head)).min()
  open.filter(port => @crowding(port, is_for_head) == least)
}

// Once every port is in use, arrows that come in together share one head.
fn Mesh.crowding(self, port: Port, is_for_head: Bool) -> Int {
  opposed = if is_for_head { @tails } else { @heads }
  if opposed.has(port) { return 3 }
  if not is_for_head { return Int(@heads.any(head => head.is_beside(port))) }
  if @heads.has(port) { 2 } else { Int(@has_neighbor(port)) }
}

fn Mesh.occupy(edit self, way: Way) {
  @heads.push(way.entry)
  @tails.push(way.exit)
  for at, stop in way.stops {
    index = @index_of(stop.junction)
    for heading in [stop.heading, way.heading_after(at)] {
      if heading.is_level() { @traffic[index].level += 1 } else { @traffic[index].upright += 1 }
    }
  }
}

// The cost of passing through a stop, and leaving it on this heading.
fn Mesh.toll(self, stop: Stop, onward: Heading) -> Int {
  traffic = @traffic[@index_of(stop.junction)]
  is_used = traffic.level + traffic.upright > 0
  if onward != stop.heading {
    return bend_cost + (if is_used { sharing_cost } else { 0 })
  }

  alongside = if onward.is_level() { traffic.level } else { traffic.upright }
  if alongside > 0 { sharing_cost } else if is_used { crossing_cost } else { 0 }
}

// A bend right beside a step looks cramped.
fn port_cost(port: Port, heading: Heading) -> Int {
  (if port.is_central { 0 } else { side_port_cost })
    + (if heading.is_level() == port.side.is_level() { 0 } else { 3 })
}

// A route that's being tried. `previous` is a position in the list of those that have been
// extended, and `entry` is set once it has arrived.
data Trial {
  stop: Stop,
  exit: Port,
  cost: Int,
  estimate: Int,
  previous: Size? = none,
  entry: Port? = none,
}

fn is_better(a: Trial, b: Trial) -> Bool { (a.estimate, -a.cost) < (b.estimate, -b.cost) }

data Trip { exits: List<Port>, entries: List<Port>, goal: Junction }

fn Mesh.find_way(self, trip: Trip, most_tries: Int) -> Way {
  for haste in hastes {
    if @search(trip, haste, most_tries) is some(way) { return way }
  }

  @search(trip, most_haste, Int.max_value()) else panic("the tracks between cells are always open")
}

// An A* search. Each track that's left to the goal counts `haste` times, so only 1 is sure to find
// the best way.
fn Mesh.search(self, trip: Trip, haste: Int, most_tries: Int) -> Way? {
  var waiting = Heap<Trial>(), extended = List<Trial>(), seen = Set<Int>()
  for exit in trip.exits {
    stop = Stop { junction: exit.junction, heading: exit.side }
    waiting.push(Trial { stop, exit, cost: 0, estimate: 0 }, is_better)
  }

  while extended.size < most_tries {
    trial = try waiting.pop(is_better)
    if trial.entry is some(entry) {
      return Way { exit: trial.exit, stops: stops_of(trial, extended), entry }
    }

    stop_number = @index_of(trial.stop.junction) * 4 + Int(trial.stop.heading)
    if seen.has(stop_number) { continue }
    seen.add(stop_number)
    for next in @next_trials(trial, extended.size, trip, haste) { waiting.push(next, is_better) }
    extended.push(trial)
  }

  none
}

fn Mesh.next_trials(self, trial: Trial, position: Size, trip: Trip, haste: Int) -> List<Trial> {
  stop = trial.stop
  var trials = List<Trial>()
  for heading in Heading.all {
    if heading == stop.heading.opposite() { continue }
    leaving = if trial.previous is none { port_cost(trial.exit, heading) } else { 0 }
    cost = trial.cost + 1 + @toll(stop, heading) + leaving
    junction = stop.junction.ahead(heading)
    still_to_go = span(junction, trip.goal) * haste
    if @is_open(junction) {
      estimate = cost + still_to_go
      trials.push(Trial {
        stop: Stop { junction, heading },
        exit: trial.exit,
        cost,
        estimate,
        previous: position,
      })
    } else if trip.entries.first_where(
      port => port.junction == stop.junction and port.side == heading.opposite()
    ) is some(entry) {
      estimate = cost + still_to_go + port_cost(entry, stop.heading)
      trials.push(Trial { ..trial, cost: estimate, estimate, entry })
    }
  }

  trials
}

fn stops_of(last: Trial, extended: [Trial]) -> List<Stop> {
  var stops: List<Stop> = [last.stop], previous = last.previous
  while previous is some(position) {
    stops.push(extended[position].stop)
    previous = extended[position].previous
  }

  stops.reversed()
}
