// A process map as it's drawn and saved. The code calls it a chart, since Map is taken.
import json { Json }
import ../rules/faults { Fault, Trouble, can_accept }
import ../rules/net { CallOff, Kind, Link, Net, covers }
import ./picks { after_removal, without_pick }
import ./chart_v1 { ChartV1, merge_repeats }

// These keep a map, or a file that claims to be one, small enough to check after every edit.
pub const max_steps = 100
pub const max_arrows = 150
pub const max_lanes = 12
pub const max_columns = 6
pub const max_rows = 100

pub type Column = Int where 0 <= it < max_columns
pub type Row = Int where 0 <= it < max_rows

// Lanes stand side by side, and work runs down them. `lane` is a position in the list of lanes,
// and `column` counts from that lane's left edge.
pub data Place is Json { lane: Size, column: Column = 0, row: Row }

// A lane keeps its id, and so its color, when it's moved.
pub data Lane is Json { key id: Size, name: Text }

// An acceptance stays on its step even while the step has no such fault.
pub data Step is Json { kind: Kind, name: Text, place: Place, accepted: Trouble? = none }
pub data Arrow is Json { from: Size, to: Size, label: Text = "", call_off: CallOff? = none }

pub table Refusal | reason: Str {
  too_large       | "A map has room for {max_steps} steps and {max_arrows} arrows."
  too_many_lanes  | "A map has room for {max_lanes} lanes."
  no_room         | "There's no room for a step there."
  to_itself       | "An arrow has to lead to a different step."
  into_start      | "An arrow can't lead into a start."
  out_of_end      | "An arrow can't leave an ending."
  already_joined  | "That arrow is already there."
  not_a_choice    | "Only an arrow out of a choice can call work off."
  bad_picks       | "Those steps can't be called off."
  cannot_accept   | "That fault can't be accepted."
  lane_in_use     | "Move or delete this lane's steps first."
  last_lane       | "A map needs at least one lane."
}

pub type Chart {
  pub title: Text,
  pub readonly lanes: List<Lane>,
  pub readonly steps: List<Step>,
  pub readonly arrows: List<Arrow>,
}
  claim 1 <= @lanes.size <= max_lanes and @steps.size <= max_steps and @arrows.size <= max_arrows
  // allow(slow-guard): the first claim keeps the lists short.
  claim every i, a in @lanes {
    every j, b in @lanes { i == j or a.id != b.id }
  }
  // Every step is in a lane, and has a place to itself.
  claim every step in @steps { step.place.lane < @lanes.size }
  // allow(slow-guard): the first claim keeps the lists short.
  claim every i, a in @steps {
    every j, b in @steps { i == j or a.place != b.place }
  }
  // Every arrow joins two different steps.
  claim every arrow in @arrows {
    arrow.from < @steps.size and arrow.to < @steps.size and arrow.from != arrow.to
  }
  claim every arrow in @arrows {
    not @steps[arrow.from].kind.is_ending() and @steps[arrow.to].kind != :start
  }
  // There's at most one arrow from one step to another.
  // allow(slow-guard): the first claim keeps the lists short.
  claim every i, a in @arrows {
    every j, b in @arrows { i == j or a.from != b.from or a.to != b.to }
  }
  // Only a choice calls work off, and it picks steps that are on the map and aren't starts.
  claim every arrow in @arrows { arrow.call_off is none or @steps[arrow.from].kind == :choice }
  // allow(slow-guard): the lists are short.
  claim every arrow in @arrows { has_good_picks(@steps, arrow.call_off) }
  // Only a task's happening twice, or an ending's leaving work behind, is ever accepted.
  claim every step in @steps {
    if step.accepted is some(trouble) { can_accept(step.kind, trouble) }
  }

fn has_good_picks(steps: [Step], call_off: CallOff?) -> Bool {
  some(:steps(picks)) = call_off else return true
  1 <= picks.size <= max_steps
    and picks.all(pick => pick < steps.size and steps[pick].kind != :start)
}

// Only the browser's saved maps have a version. A file has to keep today's rules.
pub Chart is Json {
  version = 2
  fn upgrade(take saved: ChartV1) -> Chart {
    Chart {
      title: saved.title,
      lanes: saved.lanes,
      steps: saved.steps,
      arrows: merge_repeats(saved.arrows),
    }
  }
}

pub fn Chart.new(title: Str, first_lane: Str) -> Chart {
  Chart { title, lanes: [Lane { id: 0, name: first_lane }], steps: [], arrows: [] }
}

// What the checker sees of the map.
pub fn Chart.net(self) -> Net {
  claim result.kinds.size == @steps.size and result.links.size == @arrows.size
  claim every at, step in @steps { result.kinds[at] == step.kind }
  claim every at, arrow in @arrows {
    link = result.links[at]
    link.from == arrow.from and link.to == arrow.to and link.call_off == arrow.call_off
  }

  Net {
    kinds: @steps.map(step => step.kind),
    links: @arrows.map(arrow => Link { from: arrow.from, to: arrow.to, call_off: arrow.call_off }),
  }
}

// Tidying a map mustn't change what it means.
spec fn is_same_process(a: Chart, b: Chart) -> Bool {
  a.arrows == b.arrows
    and a.steps.size == b.steps.size
    and every at, step in a.steps { step == Step { ..b.steps[at], place: step.place } }
}

// Nor who does the work, on which the handoffs depend.
spec fn has_same_departments(a: Chart, b: Chart) -> Bool {
  a.steps.size == b.steps.size and every at, step in a.steps {
    a.lanes.get(step.place.lane) == b.lanes.get(b.steps[at].place.lane)
  }
}

// All that the arrows' routes depend on.
pub fn Chart.outline(self) -> Chart {
  Chart {
    title: "",
    lanes: @lanes.map(lane => Lane { ..lane, name: "" }),
    steps: @steps.map(step => Step { ..step, name: "", accepted: none }),
    arrows: @arrows.map(arrow => Arrow { ..arrow, label: "", call_off: none }),
  }
}

pub fn Chart.step_at(self, place: Place) -> Size? { @steps.find_where(step => step.place == place) }

pub fn Chart.add_step(edit self, step: Step) -> ignorable Size {
  require step.accepted is none

  if @steps.size == max_steps { fail Refusal.too_large }
  if step.place.lane >= @lanes.size or @step_at(step.place) is not none { fail Refusal.no_room }
  @steps.push(step)
  @steps.size - 1
}

// Its arrows go with it, and it's no longer picked.
pub fn Chart.remove_step(edit self, step: Size) {
  require step < @steps.size

  // Each other step is as it was, with any acceptance.
  claim @steps.size == old @steps.size - 1
  claim every at, other in old @steps { at == step or @steps[closed_up(at, step)] == other }

  kept = @arrows.filter(arrow => arrow.from != step and arrow.to != step)
  @arrows = kept.map(arrow => Arrow {
    ..arrow,
    from: closed_up(arrow.from, step),
    to: closed_up(arrow.to, step),
    call_off: after_removal(arrow.call_off, step),
  })

  _ = @steps.remove(step)
}

// A step that's already there swaps places with it, if they're in the same lane.
pub fn Chart.move_step(edit self, step: Size, place: Place) {
  require step < @steps.size and place.lane < @lanes.size
  claim is_same_process(self, old self) and @lanes == old @lanes
  claim fails == old (@steps[step].place.lane != place.lane and @step_at(place) is not none)
  claim if fails { self == old self } else { @steps[step].place == place }
  claim fails or every at, other in old @steps {
    at == step
      or @steps[at].place
        == if other.place == place { (old @steps)[step].place } else { other.place }
  }

  // Moving a step never changes another step's department.
  claim every at, other in old @steps { at == step or @steps[at].place.lane == other.place.lane }

  if @step_at(place) is some(other) {
    if @steps[step].place.lane != place.lane { fail Refusal.no_room }
    @steps[other].place = @steps[step].place
  }

  @steps[step].place = place
}

// Makes an empty row, by moving down the steps that are in it or below it.
pub fn Chart.open_row(edit self, row: Int) {
  claim is_same_process(self, old self) and has_same_departments(self, old self)

  if @steps.any(step => step.place.row == max_rows - 1) { fail Refusal.no_room }
  for edit step in @steps {
    if step.place.row >= row { step.place.row += 1 }
  }
}

pub fn Chart.rename_step(edit self, step: Size, name: Str) {
  claim every at, other in old @steps { @steps[at].accepted == other.accepted }

  @steps[step].name = name
}

pub fn Chart.set_kind(edit self, step: Size, kind: Kind) {
  // A choice's call-offs go with its kind, and a start isn't picked. The rest stay as they were.
  claim fails or every at, arrow in old @arrows {
    every other: Size {
      is_dropped = (arrow.from == step and kind != :choice)
        or (other == step and kind == :start and arrow.call_off is some(:steps(_)))
      covers(@arrows[at].call_off, other) == (covers(arrow.call_off, other) and not is_dropped)
    }
  }

  // An acceptance goes just if its own step changes kind.
  claim fails or every at, other in old @steps {
    @steps[at].accepted == if at == step and kind != other.kind { none } else { other.accepted }
  }

  if kind == :start and @arrows.any(arrow => arrow.to == step) { fail Refusal.into_start }
  if kind.is_ending() and @arrows.any(arrow => arrow.from == step) { fail Refusal.out_of_end }
  for edit arrow in @arrows {
    if kind == :start { arrow.call_off = without_pick(arrow.call_off, step) }
    if kind != :choice and arrow.from == step { arrow.call_off = none }
  }

  if kind != @steps[step].kind { @steps[step].accepted = none }
  @steps[step].kind = kind
}

pub fn Chart.accept(edit self, fault: Fault) {
  claim succeeds
    == ((old @steps[fault.step].kind, fault.symptom) is (:task, :twice_together | :twice_in_turn)
      | (:end, :left_behind))
  claim if fails { self == old self } else { @steps[fault.step].accepted == fault.trouble() }
  claim differs_only_in_acceptance(self, old self, fault.step)

  if not can_accept(@steps[fault.step].kind, fault.trouble()) { fail Refusal.cannot_accept }
  @steps[fault.step].accepted = fault.trouble()
}

pub fn Chart.reopen(edit self, step: Size) {
  claim @steps[step].accepted is none and differs_only_in_acceptance(self, old self, step)

  @steps[step].accepted = none
}

// The checker sees only kinds and arrows, so it finds the same faults, runs and states in both.
spec fn differs_only_in_acceptance(a: Chart, b: Chart, step: Size) -> Bool {
  a.arrows == b.arrows
    and a.lanes == b.lanes
    and a.steps.size == b.steps.size
    and every at, other in a.steps {
      b.steps[at]
        == if at == step { Step { ..other, accepted: b.steps[at].accepted } } else { other }
    }
}

pub fn Chart.why_not_connect(self, from: Size, to: Size) -> Refusal? {
  if from == to { return :to_itself }
  if @steps[from].kind.is_ending() { return :out_of_end }
  if @steps[to].kind == :start { return :into_start }
  if @arrows.any(arrow => arrow.from == from and arrow.to == to) { return :already_joined }
  if @arrows.size == max_arrows { return :too_large }
  none
}

pub fn Chart.connect(edit self, from: Size, to: Size, label: Str = "", call_off: CallOff? = none) {
  if @why_not_connect(from, to) is some(refusal) { fail refusal }
  if @why_not_call_off(from, call_off) is some(refusal) { fail refusal }
  @arrows.push(Arrow { from, to, label, call_off })
}

fn Chart.why_not_call_off(self, from: Size, call_off: CallOff?) -> Refusal? {
  if call_off is not none and @steps[from].kind != :choice { return :not_a_choice }
  if has_good_picks(@steps, call_off) { none } else { :bad_picks }
}

pub fn Chart.set_call_off(edit self, arrow: Size, call_off: CallOff?) {
  if @why_not_call_off(@arrows[arrow].from, call_off) is some(refusal) { fail refusal }
  @arrows[arrow].call_off = call_off
}

pub fn Chart.disconnect(edit self, arrow: Size) -> ignorable Arrow { @arrows.remove(arrow) }

pub fn Chart.label_arrow(edit self, arrow: Size, label: Str) { @arrows[arrow].label = label }

pub fn Chart.add_lane(edit self, name: Str) {
  if @lanes.size == max_lanes { fail Refusal.too_many_lanes }
  var id: Size = 0
  while @lanes.any(lane => lane.id == id) { id += 1 }
  @lanes.push(Lane { id, name })
}

pub fn Chart.rename_lane(edit self, lane: Size, name: Str) { @lanes[lane].name = name }

pub fn Chart.remove_lane(edit self, lane: Size) {
  claim is_same_process(self, old self) and has_same_departments(self, old self)

  if @steps.any(step => step.place.lane == lane) { fail Refusal.lane_in_use }
  if @lanes.size == 1 { fail Refusal.last_lane }
  _ = @lanes.remove(lane)
  for edit step in @steps { step.place.lane = closed_up(step.place.lane, lane) }
}

// Its steps go with it.
pub fn Chart.move_lane(edit self, from: Size, to: Size) {
  claim is_same_process(self, old self) and has_same_departments(self, old self)

  for lane in from..to { @swap_with_next_lane(lane) }
  for lane in reverse to..from { @swap_with_next_lane(lane) }
}

fn Chart.swap_with_next_lane(edit self, lane: Size) {
  @lanes.swap(lane, lane + 1)
  for edit step in @steps {
    if step.place.lane == lane {
      step.place.lane = lane + 1
    } else if step.place.lane == lane + 1 {
      step.place.lane = lane
    }
  }
}

// Where an item of a list is, once another has been removed.
pub fn closed_up(position: Size, removed: Size) -> Size {
  if position > removed { position - 1 } else { position }
}
