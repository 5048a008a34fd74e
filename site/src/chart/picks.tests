import json
import ../rules/net { Kind }
import ../rules/nets { enriched, nested_net }
import ./adding { add_step }
import ./chart { Chart, Refusal }
import ./charts { refund_calling_off }
import ./editing { delete_step }
import ./random_charts { chart_of }
import ./readers { call_offs_of }
import ./sketch { step_named }

test "a deleted step is no longer picked, and with no picks left the arrow is plain" {
  var chart = refund_calling_off(["Prepare the refund", "Both done"])
  for name in ["Open a case", "Prepare the refund"] {
    delete_step(edit chart, step_named(chart, name))
  }

  expect call_offs_of(chart) == ["Undamaged? No> Explain the refusal: Both done"]
  delete_step(edit chart, step_named(chart, "Both done"))
  expect call_offs_of(chart).is_empty()
}

test "whichever step is removed, the other picks stay on their steps" {
  seed = u64(each(0..60))
  before = chart_of(enriched(nested_net(seed, 12), seed))
  for removed in 0..before.steps.size {
    var chart = copy before
    chart.remove_step(removed)
    kept = before.arrows.filter(it => it.from != removed and it.to != removed)
    for at, arrow in chart.arrows {
      expect picks_of(arrow.call_off).map(pick => chart.steps[pick].name)
        == picks_of(kept[at].call_off).filter(pick => pick != removed).map(pick => "{pick}")
      expect (arrow.call_off == CallOff.everything) == (kept[at].call_off == CallOff.everything)
    }
  }
}

test "a step that's made a start is no longer picked, but one of any other kind still is" {
  var chart = refund_calling_off(["Open a case", "Both done"])
  chart.disconnect(0)
  kind = each([Kind.start, :choice, :parallel])
  chart.set_kind(1, kind)
  picks = if kind == :start { "Both done" } else { "Open a case, Both done" }
  expect call_offs_of(chart) == ["Undamaged? No> Explain the refusal: {picks}"]
}

test "a choice loses its call-offs with its kind" {
  var chart = refund_calling_off()
  kind = each([Kind.choice, :task, :parallel])
  chart.set_kind(step_named(chart, "Undamaged?"), kind)
  expect call_offs_of(chart).size == Int(kind == :choice)
}

test "a call-off goes with the label when a step is deleted from its arrow, or inserted on it" {
  var chart = refund_calling_off(["Explain the refusal", "Both done"])
  delete_step(edit chart, step_named(chart, "Explain the refusal"))
  expect call_offs_of(chart) == ["Undamaged? No> Refused: Both done"]

  chart.rename_step(add_step(edit chart, :on(chart.arrows.size - 1), :choice), "Appeal?")
  expect call_offs_of(chart) == ["Undamaged? No> Appeal?: Both done"]
}

test "a call-off that makes no sense is refused" {
  var chart = refund_calling_off()
  expect chart.set_call_off(0, CallOff.everything) fails Refusal.not_a_choice
  picks = each<List<Size>>([0], [12], [])
  expect chart.set_call_off(6, CallOff.steps(picks)) fails Refusal.bad_picks
  expect chart == refund_calling_off()
}

test "a file isn't read if a call-off picks a start or a missing step, or doesn't leave a choice" {
  chart = refund_calling_off(["Prepare the refund"])
  saved = json.encode(chart)
  expect json.try_decode<Chart>(saved) == chart
  (good, bad) = each(
    (`"steps":[4]`, `"steps":[4,0]`),
    (`"steps":[4]`, `"steps":[12]`),
    (`"steps":[4]`, `"steps":[-1]`),
    (`"steps":[4]`, `"steps":[]`),
    (`"kind":"choice"`, `"kind":"parallel"`),
    (`"from":0,`, `"call_off":"everything","from":0,`),
  )
  expect json.try_decode<Chart>(saved.replace(good, bad)) is none
}
