import ../rules/faults { Symptom }
import ./charts { letter }
import ./large_charts { largest }
import ./readers { acceptances_of, arrows_of, places_of }

test "removing a step removes its arrows, and leaves the others on their steps" {
  var chart = letter()
  chart.remove_step(1)
  expect arrows_of(chart) == ["Post > Sent"]
}

test "a step that's moved onto another swaps with it, but only within a lane" {
  var chart = letter()
  expect chart.move_step(1, Place { lane: 2, row: 2 }) fails Refusal.no_room
  chart.move_step(1, Place { lane: 0, row: 0 })
  expect places_of(chart) == ["Sales 0 1", "Sales 0 0", "Mail 0 2", "Mail 0 3"]
}

test "arrows that make no sense are refused" {
  var chart = letter()
  expect chart.connect(1, 1) fails Refusal.to_itself
  expect chart.connect(1, 0) fails Refusal.into_start
  expect chart.connect(3, 1) fails Refusal.out_of_end
  expect chart.connect(1, 2) fails Refusal.already_joined
  expect chart.set_kind(1, :branch_end) fails Refusal.out_of_end
  expect chart.set_kind(1, :end) fails Refusal.out_of_end
  expect chart.set_kind(1, :start) fails Refusal.into_start
  expect chart == letter()
}

test "steps stay with their department when lanes are moved or removed" {
  var chart = letter()
  (from, to) = (Size(each(0..3)), Size(each(0..3)))
  chart.move_lane(from, to)
  expect chart.lanes[to] == letter().lanes[from]
  chart.remove_lane(chart.lanes.find_where(lane => lane.name == "Legal") else panic("no Legal"))
  expect places_of(chart) == places_of(letter())
  expect chart.remove_lane(0) fails Refusal.lane_in_use
}

test "a map has from one lane to twelve" {
  var chart = Chart("", "Only")
  expect chart.remove_lane(0) fails Refusal.last_lane
  for _ in 1..12 { chart.add_lane("") }
  expect chart.add_lane("") fails Refusal.too_many_lanes
}

test "a map takes 150 arrows, and no more" {
  var chart = largest()
  for step in 4..44 { chart.connect(step, 3) }
  expect chart.arrows.size == 150
  expect chart.connect(44, 3) fails Refusal.too_large
  expect json.try_decode<Chart>(json.encode(chart)) == chart
}

test "a file that breaks a rule isn't read" {
  saved = json.encode(letter())
  expect json.try_decode<Chart>(saved) == letter()
  (good, bad) = each(
    (`"to":3`, `"to":4`),
    (`"from":0,"to":1`, `"from":2,"to":3`),
    (`"lane":2`, `"lane":3`),
    (`"row":3`, `"row":2`),
    (`"row":3`, `"row":100`),
  )
  expect json.try_decode<Chart>(saved.replace(good, bad)) is none
}

test "an arrow and one that leads straight back aren't repeats" {
  var chart = letter()
  chart.connect(2, 1)
  expect json.try_decode<Chart>(json.encode(chart)) == chart
}

test "no arrow leaves a branch ending, whether it's drawn or in a file" {
  var chart = letter()
  chart.set_kind(3, :branch_end)
  expect chart.connect(3, 1) fails Refusal.out_of_end

  saved = json.encode(chart)
  expect json.try_decode<Chart>(saved) == chart
  expect json.try_decode<Chart>(saved.replace(`"from":0`, `"from":3`)) is none
}

fn accepting_letter() -> Chart {
  var chart = letter()
  chart.accept(Fault { symptom: :twice_together, step: 2 })
  chart.accept(Fault { symptom: :left_behind, step: 3 })
  chart
}

test "only a doubled task or an early ending can be accepted, by hand or in a file" {
  kind = each(Kind.all)
  (symptom, trouble) = each<(Symptom, Trouble)>(
    (:jam, :jam),
    (:twice_together, :twice),
    (:twice_in_turn, :twice),
    (:left_behind, :left_behind),
    (:endless(:whole_case), :endless),
    (:endless(:while_open), :endless),
  )
  is_allowed = (kind, trouble) is (:task, :twice) | (:end, :left_behind)
  var chart = Chart("", "Only")
  chart.add_step(Step { kind, name: "A", place: Place { lane: 0, row: 0 } })
  file = json.encode(chart).replace(`"name":"A"`, `"name":"A","accepted":"` + trouble.name + `"`)

  if is_allowed {
    chart.accept(Fault { symptom, step: 0 })
    expect acceptances_of(chart) == ["{trouble.name} at A"]
    expect json.encode(chart).size == file.size and json.try_decode<Chart>(file) == chart
  } else {
    expect chart.accept(Fault { symptom, step: 0 }) fails Refusal.cannot_accept
    expect json.try_decode<Chart>(file) is none
  }
}

test "an acceptance stays with its step through renaming, moving and edits elsewhere" {
  var chart = accepting_letter()
  chart.rename_step(2, "Mail")
  chart.move_step(2, Place { lane: 2, row: 3 })
  chart.move_lane(2, 0)
  chart.set_kind(1, :choice)
  chart.disconnect(1)
  chart.connect(1, 2, "Yes", CallOff.steps([2, 3]))
  chart.add_lane("Stores")
  chart.add_step(Step { kind: :task, name: "Wrap", place: Place { lane: 3, row: 0 } })
  chart.remove_step(0)
  expect acceptances_of(chart) == ["twice at Mail", "left_behind at Sent"]
}

test "an acceptance goes when it's reopened, or its step is deleted or changes kind" {
  var chart = accepting_letter()
  chart.set_kind(2, :task)
  expect chart == accepting_letter()

  match each(0..3) {
    0 => chart.reopen(2)
    1 => chart.remove_step(2)
    else => for kind in [Kind.choice, :task] { chart.set_kind(2, kind) }
  }

  expect acceptances_of(chart) == ["left_behind at Sent"]
}

test "accepting a fault doesn't have the map checked or routed again" {
  expect accepting_letter().net() == letter().net()
  expect accepting_letter().outline() == letter().outline()
}
