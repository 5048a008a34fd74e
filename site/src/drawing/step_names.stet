// Where the name of a diamond or a circle goes.
import ./captions { Anchor, Caption, Slot, obstacles_near, sizes_for, slots_at }
import ./geometry { Area }
import ./obstacles { Obstacle }

// A name keeps this far from its step, clear of the outline round one that's selected or picked.
const usual_gap = 7.0

// It may go further off if it would otherwise cover other words.
const wider_gaps = [22.0, 37.0]

// What's wrong with a place, worst first.
data Flaws is Ordered { words_covered: Int = 0, all_covered: Int = 0 }

data Candidate { slot: Slot, flaws: Flaws }

// Takes the first of the places that have the least wrong with them.
pub fn place_name(text: Str, step: Area, obstacles: [Obstacle]) -> Caption {
  sizes = sizes_for(text)
  var candidates = candidates_round(step, usual_gap, sizes, obstacles)
  if candidates.all(it => it.flaws.words_covered > 0) {
    for gap in wider_gaps {
      candidates.append(candidates_round(step, gap, sizes, obstacles))
    }
  }

  best = candidates.min_by(it => it.flaws) else panic("there are always anchors")
  best.slot.caption(text, is_on_arrow: false)
}

// These stop at the first that has nothing wrong with it, since no later one could be chosen.
fn candidates_round(
  step: Area,
  gap: F64,
  sizes: [(F64, F64)],
  obstacles: [Obstacle],
) -> List<Candidate> {
  slots = slots_at(anchors_round(step, gap), sizes)
  near = obstacles_near(slots, obstacles)
  var candidates = List<Candidate>()
  for slot in slots {
    flaws = flaws_of(slot.area, near)
    candidates.push(Candidate { slot, flaws })
    if flaws == Flaws {} { break }
  }

  candidates
}

fn anchors_round(area: Area, margin: F64) -> List<Anchor> {
  gap = area.width / 2.0 + margin
  middles = [(1.0, 0.0), (-1.0, 0.0), (0.0, 1.0), (0.0, -1.0)]
  corners = [(1.0, -1.0), (-1.0, -1.0), (1.0, 1.0), (-1.0, 1.0)]
  middles.map(((dx, dy)) => Anchor { point: area.center.shifted(dx * gap, dy * gap), dx, dy })
    + corners.map(((dx, dy)) => Anchor { point: area.center.shifted(dx * gap, dy * 10.0), dx, dy })
}

fn flaws_of(area: Area, near: [Obstacle]) -> Flaws {
  covered = near.filter(obstacle => obstacle.area.overlaps(area))
  Flaws { words_covered: covered.count(it => it.sort == :words), all_covered: covered.size }
}
