import random
import ../chart/chart { Place }
import ../chart/charts { letter }
import ../chart/examples
import ../chart/random_charts { hub, scattered }
import ../rules/net { Kind }
import ./geometry { Area }

// Each arrow runs from its own step to its own step, squarely, and through none.
fn expect_tidy(chart: Chart) {
  grid = Grid(chart)
  areas = chart.steps.map(step => grid.area_of(step))
  for at, route in route_arrows(chart, grid) {
    expect Area.between(route.points[0], route.points[0], 1.0)
      .overlaps(areas[chart.arrows[at].from])
    expect Area.between(route.tip(), route.tip(), 1.0).overlaps(areas[chart.arrows[at].to])
    for (from, to) in route.legs() {
      expect (from.x == to.x) != (from.y == to.y)
      for step, area in areas {
        is_own = step == chart.arrows[at].from or step == chart.arrows[at].to
        expect is_own or not Area.between(from, to, 1.0).overlaps(area)
      }
    }
  }
}

test "an arrow to the step below is straight, and one to another lane has one bend" {
  routes = route_arrows(letter(), Grid(letter()))
  expect routes[0].points == [Point { x: 84.0, y: 56.0 }, Point { x: 84.0, y: 95.0 }]
  expect routes[1].points.size == 3
}

test "in the examples, each arrow has a tip of its own" {
  for chart in examples.all() {
    expect_tidy(chart)
    tips = route_arrows(chart, Grid(chart)).map(route => route.tip())
    expect tips.all(tip => tips.count(other => other == tip) == 1)
  }
}

test "arrows find a way through crowded maps" {
  var dice = random.new(u64(each(0..12))), chart = letter()
  for _ in 0..14 {
    place = Place { lane: dice.below(3), row: dice.below(5) }
    _ = chart.add_step(Step { kind: Kind.all[dice.below(5)], name: "", place }) catch _ { continue }
  }

  for _ in 0..25 {
    chart.connect(dice.below(chart.steps.size), dice.below(chart.steps.size)) catch _ { continue }
  }

  expect_tidy(chart)
}

// The time limit is part of the test, since the page waits for the routes at each edit.
test "a full map's arrows are routed in good time, whatever its shape" {
  set_time_limit(30s)
  (lanes, columns, rows) = each((1, 1, 100), (12, 6, 2), (10, 1, 10), (12, 1, 100), (12, 6, 100))
  expect_tidy(scattered(u64(each(0..2)), lanes, columns, rows))
}

fn head_of(route: Route) -> Area {
  Area.between(route.point_at(route.length() - 4.0), route.point_at(route.length() - 4.0), 8.0)
}

test "up to twelve arrows meet a step without an arrowhead covering another, or a tail" {
  set_time_limit(120s)
  (kind, ins, outs) = each(
    (Kind.parallel, 7, 1),
    (Kind.choice, 7, 3),
    (Kind.parallel, 11, 1),
    (Kind.end, 7, 0),
    (Kind.branch_end, 12, 0),
    (Kind.task, 10, 2),
  )
  chart = hub(kind, ins, outs, u64(each(0..8)))
  expect_tidy(chart)
  routes = route_arrows(chart, Grid(chart))
  for at, route in routes {
    for other_at, other in routes {
      if at == other_at { continue }
      expect not head_of(route).overlaps(head_of(other))
      expect not head_of(route).overlaps(Area.between(other.points[0], other.points[1], 1.0))
    }
  }
}
