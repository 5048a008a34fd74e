import ../chart/charts { chase, two_reviews }
import ../chart/sketch { sketch, step }
import ../rules/report { check }

fn faults_of(chart: Chart) -> List<Text> {
  explanations = check(chart.net(), 100).findings.map(it => explain_finding(chart, it))
  explanations.map(it => "{it.headline}. {it.detail}")
}

test "a join names each step that it's waiting for" {
  steps = [
    step(:start, "A", 0, 0),
    step(:task, "B", 0, 1),
    step(:task, "C", 0, 2),
    step(:task, "D", 0, 3),
    step(:parallel, "Join", 0, 4),
    step(:end, "End", 0, 5),
  ]

  chart = sketch("", ["Lane"], steps, ["A > Join > End", "B > Join", "C > Join", "D > Join"])
  expect faults_of(chart) == [
    "“Join” waits forever. It needs a counter on every arrow, and in this run none can come from "
      + "“B”, “C” or “D”.",
  ]
}

test "a dead end and an endless loop are told apart from a join" {
  steps = [step(:start, "A", 0, 0), step(:task, "B", 0, 1), step(:task, "C", 0, 2)]
  expect faults_of(sketch("", ["Lane"], steps, ["A > B > C"]))
    == ["“C” is a dead end. Work gets here, and no arrow leads on."]
  expect faults_of(sketch("", ["Lane"], steps, ["A > B > C > B"]))
    == ["“C” repeats forever. Once work is in this loop, it has no way out."]
}

test "the loop that's named is the trap, and not the rework that comes before it" {
  expect faults_of(chase(is_rework_drawn_first: each(true, false)))
    == ["“Wait” repeats forever. Once work is in this loop, it has no way out."]
}

test "a repair names a label only if all its arrows have it" {
  var chart = two_reviews()
  chart.label_arrow(9, each("", "Too dear"))
  expect explain_change(chart, :call_off([8, 9]))
    == "Have the arrows from “Terms OK?” and “In budget?” to “Refused” call off everything else."
}
