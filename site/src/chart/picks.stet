// Changes to the steps that a call-off picks.
import ../rules/net { CallOff, covers }
import ./chart { closed_up }

// An arrow that calls off everything else has none.
pub fn picks_of(call_off: CallOff?) -> List<Size> {
  if call_off is some(:steps(picks)) { picks } else { [] }
}

pub fn with_pick(call_off: CallOff?, step: Size) -> CallOff {
  :steps(picks_of(call_off).filter(pick => pick != step) + [step])
}

// With no picks left, the arrow is plain.
pub fn without_pick(call_off: CallOff?, step: Size) -> CallOff? {
  some(:steps(picks)) = call_off else return call_off
  kept = picks.filter(pick => pick != step)
  if kept.is_empty() { none } else { CallOff.steps(kept) }
}

// The call-off once a step has been removed from the map's list.
pub fn after_removal(call_off: CallOff?, removed: Size) -> CallOff? {
  // Other picks stay on the same steps.
  claim every step: Size {
    step == removed or covers(result, closed_up(step, removed)) == covers(call_off, step)
  }

  kept = without_pick(call_off, removed)
  some(:steps(picks)) = kept else return kept
  CallOff.steps(picks.map(pick => closed_up(pick, removed)))
}
