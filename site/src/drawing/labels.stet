// Where an arrow's label goes.
import ./captions { Anchor, Caption, Slot, elbow_room, obstacles_near, sizes_for, slots_at }
import ./geometry { Area, Route }
import ./obstacles { Obstacle }

// A place that's `along` an arrow from its tail, and the gap between the line and a label there.
data Spot { along: F64, gap: F64 = 3.0 }

// A label belongs near the tail, where the choice is made, so these are tried first.
const spots_by_tail = [
  // Right beside the step.
  Spot { along: 12.0, gap: 5.0 },
  // Past a call-off's cross.
  Spot { along: 22.0 },
  // Beside the step again, but clear of a cross, or of a counter that waits on a short arrow.
  Spot { along: 12.0, gap: 11.0 },
  // Further from the step, where its arrows may have parted.
  Spot { along: 40.0 },
  Spot { along: 64.0 },
]

// After those come this many more, evenly spread along the arrow.
const further_spots = 23

// Right, above, left and below.
const sides = [(1.0, 0.0), (0.0, -1.0), (-1.0, 0.0), (0.0, 1.0)]

// A label should be this much nearer to its own arrow than to any other. With the widest gap, that
// has to stay within `elbow_room`.
const margin = 2.0

// Takes the first of the places that have the least wrong with them.
pub fn place_label(text: Str, arrow: Size, route: Route, obstacles: [Obstacle]) -> Caption {
  sizes = sizes_for(text)
  var flawed = List<(Flaws, Slot)>()
  for spot in spots_along(route) {
    slots = slots_at(anchors_at(route, spot), sizes)
    near = obstacles_near(slots, obstacles)
    for slot in slots {
      flaws = flaws_of(slot.area, arrow, near)
      if flaws == Flaws {} { return slot.caption(text, is_on_arrow: true) }
      flawed.push((flaws, slot))
    }
  }

  (_, best) = flawed.min_by(((flaws, _)) => flaws) else panic("there are always spots")
  best.caption(text, is_on_arrow: true)
}

fn spots_along(route: Route) -> List<Spot> {
  length = route.length()
  var spots: List<Spot> = spots_by_tail
  for share in 1..=further_spots {
    spots.push(Spot { along: length * F64(share) / F64(further_spots + 1) })
  }

  spots
}

fn anchors_at(route: Route, spot: Spot) -> List<Anchor> {
  point = route.point_at(spot.along)
  sides.map(((dx, dy)) => Anchor { point: point.shifted(dx * spot.gap, dy * spot.gap), dx, dy })
}

// What's wrong with a place, worst first.
data Flaws is Ordered {
  words_covered: Int = 0,
  solids_covered: Int = 0,
  is_by_another_arrow: Bool = false,
  all_covered: Int = 0,
}

fn flaws_of(area: Area, arrow: Size, near: [Obstacle]) -> Flaws {
  var flaws = Flaws {}, own_gap = elbow_room, other_gap = elbow_room
  for obstacle in near {
    covered = Int(obstacle.area.overlaps(area))
    flaws.all_covered += covered
    match obstacle.sort {
      :words => flaws.words_covered += covered
      :solid => flaws.solids_covered += covered
      :line(owner) if owner == arrow => own_gap = min(own_gap, obstacle.area.gap_to(area))
      :line(_) => other_gap = min(other_gap, obstacle.area.gap_to(area))
      :mark => {}
    }
  }

  flaws.is_by_another_arrow = other_gap < own_gap + margin
  flaws
}
