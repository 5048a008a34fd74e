// A map as it was saved while a file could still bring in the same arrow twice. All the maps are
// saved together, so refusing such a one would lose the rest too.
import json { Json }
import ./chart { Arrow, Lane, Step, max_arrows, max_lanes, max_steps }

pub type ChartV1 {
  pub title: Text,
  pub readonly lanes: List<Lane>,
  pub readonly steps: List<Step>,
  pub readonly arrows: List<Arrow>,
}
  claim 1 <= @lanes.size <= max_lanes and @steps.size <= max_steps and @arrows.size <= max_arrows
  // allow(slow-guard): the first claim keeps the lists short.
  claim every i, a in @lanes {
    every j, b in @lanes { i == j or a.id != b.id }
  }
  claim every step in @steps { step.place.lane < @lanes.size }
  // allow(slow-guard): the first claim keeps the lists short.
  claim every i, a in @steps {
    every j, b in @steps { i == j or a.place != b.place }
  }
  claim every arrow in @arrows {
    arrow.from < @steps.size and arrow.to < @steps.size and arrow.from != arrow.to
  }
  claim every arrow in @arrows {
    not @steps[arrow.from].kind.is_ending() and @steps[arrow.to].kind != :start
  }
  claim every arrow in @arrows { arrow.call_off is none }
  claim every step in @steps { step.accepted is none }

pub ChartV1 is Json

// Arrows with the same two ends become one, which has all their labels.
pub fn merge_repeats(arrows: [Arrow]) -> List<Arrow> {
  var merged = List<Arrow>()
  for arrow in arrows {
    match merged.find_where(kept => kept.from == arrow.from and kept.to == arrow.to) {
      some(at) => merged[at].label = both_labels(merged[at].label, arrow.label)
      none => merged.push(arrow)
    }
  }

  merged
}

fn both_labels(first: Str, second: Str) -> Text {
  if first.is_blank() { return second }
  if second.is_blank() or second == first { first } else { "{first} / {second}" }
}

test both_labels {
  "Yes", "No"  => "Yes / No"
  "Yes", "Yes" => "Yes"
  "Yes", ""    => "Yes"
  "", "No"     => "No"
}
