import ../rules/report { check }

fn faults_of(chart: Chart) -> List<Text> {
  findings = check(chart.net(), 500).findings
  findings.map(it => "{it.fault.trouble().name} at {chart.steps[it.fault.step].name}")
}

test "each example shows what it's meant to" {
  expect faults_of(purchase()) == ["jam at Ready to pay"]
  expect faults_of(refund()) == ["left_behind at Refused"]
  expect faults_of(new_hire()).sorted() == [
    "left_behind at First day",
    "twice at Pay the signing bonus",
    "twice at Send the welcome pack",
  ]
  expect check(expense_claim().net(), 500).verdict == :sound
  expect check(month_end().net(), 100).verdict == :undecided
}

test "the joint review is sound, and needs each of its call-offs and branch endings" {
  expect check(joint_review().net(), 500).verdict == :sound

  var chart = joint_review()
  part = each(0..4)
  if part < 2 { chart.set_call_off(12 + part, none) } else { chart.set_kind(6 + part * 2, :end) }
  expect check(chart.net(), 500).verdict == :faulty
}
