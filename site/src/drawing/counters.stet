// Where the counters are drawn while a move plays out.
import ../rules/playback { Playback }
import ./geometry { Point, Route }

// The share of a move's time in which counters go into the step. They come out in the rest.
const going_in = 0.25

// Counters that rest on the same arrow are drawn as one, with a count.
pub data Counter { arrow: Size, point: Point, count: Size = 1, scale: F64 = 1.0 }

// `progress` runs from 0 to 1 through the playback's last move.
pub fn counters_of(playback: Playback, routes: [Route], progress: F64) -> List<Counter> {
  net = playback.run.net
  var counters = List<Counter>()
  for arrow, route in routes {
    var resting = playback.state().count_on(arrow)
    if progress < 1.0 and playback.last_move() is some(move) {
      if net.takes_from(move, arrow) and progress < going_in {
        counters.push(entering(arrow, route, progress / going_in))
      }

      if net.puts_on(move, arrow) {
        resting -= 1
        if progress >= going_in {
          counters.push(leaving(arrow, route, (progress - going_in) / (1.0 - going_in)))
        }
      }
    }

    if resting > 0 {
      counters.push(Counter { arrow, point: route.resting_point(), count: resting })
    }
  }

  counters
}

fn entering(arrow: Size, route: Route, share: F64) -> Counter {
  Counter {
    arrow,
    point: route.resting_point().toward(route.tip(), share),
    scale: 1.0 - share / 2.0,
  }
}

fn leaving(arrow: Size, route: Route, share: F64) -> Counter {
  eased = share * share * (3.0 - 2.0 * share)
  Counter {
    arrow,
    point: route.point_at(route.resting_distance() * eased),
    scale: min(1.0, 0.5 + share * 2.0),
  }
}
