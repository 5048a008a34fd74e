// Small maps for tests, and ways to read one back.
import random
import ../rules/net { Kind, Net }
import ./chart { Chart, Column, Place, Row, Step, max_arrows, max_steps }
import ./examples { refund }
import ./sketch { call_off, sketch, step, step_named }

pub fn letter() -> Chart {
  steps = [
    step(:start, "Begin", 0, 0),
    step(:task, "Write", 0, 1),
    step(:task, "Post", 2, 2),
    step(:end, "Sent", 2, 3),
  ]

  sketch("Letter", ["Sales", "Legal", "Mail"], steps, ["Begin > Write > urgent: Post > Sent"])
}

// Yes leaves the rework, and leads to a loop that has no way out.
pub fn chase(is_rework_drawn_first: Bool = true) -> Chart {
  steps = [
    step(:start, "Begin", 0, 0),
    step(:task, "Draft", 0, 1),
    step(:choice, "OK?", 0, 2),
    step(:task, "Chase", 0, 3),
    step(:task, "Wait", 0, 4),
  ]

  (no, yes) = ("OK? > No: Draft", "OK? > Yes: Chase > Wait > Chase")
  (first, second) = if is_rework_drawn_first { (no, yes) } else { (yes, no) }
  sketch("Chase", ["Sales"], steps, ["Begin > Draft > OK?", first, second])
}

// The tasks start together, and nothing waits for them all.
pub fn onboarding(tasks: List<Text>, split: Kind = :parallel, can_repeat: Bool = false) -> Chart {
  var steps: List<Step> = [
    step(:start, "Offer signed", 0, 0),
    step(split, "Kick off", 0, 1),
    step(:task, "First day", 0, 3),
    step(:end, "Hired", 0, 5),
  ]
  var paths: List<Text> = ["Offer signed > Kick off"]
  for at, name in tasks {
    steps.push(step(:task, name, at % 3, 2, Column(at / 3)))
    paths.push("Kick off > {name} > First day")
  }

  if can_repeat {
    steps.push(step(:choice, "Went well?", 0, 4))
    paths.extend(["First day > Went well? > Hired", "Went well? > First day"])
  } else {
    paths.push("First day > Hired")
  }

  sketch("Onboarding", ["HR", "Facilities", "Security"], steps, paths)
}

// The join waits for all three ways to pay.
pub fn payment() -> Chart {
  steps = [
    step(:start, "Ordered", 0, 0),
    step(:task, "Receive goods", 0, 2),
    step(:choice, "Pay how?", 1, 1, column: 1),
    step(:task, "Card", 1, 2),
    step(:task, "Transfer", 1, 2, column: 1),
    step(:task, "Cheque", 1, 2, column: 2),
    step(:parallel, "All done", 1, 3, column: 1),
    step(:end, "Closed", 1, 4, column: 1),
  ]

  sketch("Payment", ["Stores", "Finance"], steps, [
    "Ordered > Receive goods > All done > Closed",
    "Ordered > Pay how? > Card > All done",
    "Pay how? > Transfer > All done",
    "Pay how? > Cheque > All done",
  ])
}

// A side branch runs beside the real work, and each has an ending.
pub fn side_branch() -> Chart {
  steps = [
    step(:start, "Approved", 0, 0),
    step(:task, "Pay", 0, 1),
    step(:task, "Tell requester", 1, 1),
    step(:end, "Paid", 0, 2),
    step(:end, "Told", 1, 2),
  ]

  sketch("Side branch", ["Finance", "Support"], steps, [
    "Approved > Pay > Paid",
    "Approved > Tell requester > Told",
  ])
}

// Legal and Finance review at once, and either can say no. Finance refuses, and Legal's arrow leads
// to `legal_no`.
pub fn two_reviews(legal_no: Str = "Refused", needs_space: Bool = false) -> Chart {
  var steps: List<Step> = [
    step(:start, "Need", 0, 0),
    step(:task, "Write case", 0, 1),
    step(:parallel, "Both review", 1, 1),
    step(:task, "Review contract", 1, 2),
    step(:choice, "Terms OK?", 1, 3),
    step(:task, "Check budget", 2, 2),
    step(:choice, "In budget?", 2, 3),
    step(:parallel, "Both agree", 1, 4),
    step(:end, "Ordered", 1, 6),
    step(:end, "Refused", 2, 5),
  ]
  var paths: List<Text> = [
    "Need > Write case > Both review > Review contract > Terms OK? > Yes: Both agree",
    "Both review > Check budget > In budget? > Yes: Both agree",
    "Terms OK? > No: {legal_no}",
    "In budget? > No: Refused",
  ]
  if needs_space {
    steps.extend([step(:task, "Clear space", 0, 4), step(:parallel, "Ready", 1, 5)])
    paths.extend(["Need > Clear space > Ready", "Both agree > Ready > Ordered"])
  } else {
    paths.push("Both agree > Ordered")
  }

  sketch("Two reviews", ["Requester", "Legal", "Finance"], steps, paths)
}

// An urgent invoice goes to be paid, though it may have been paid already.
pub fn invoice(calls_off: Bool = false, can_ask_again: Bool = false) -> Chart {
  steps = [
    step(:start, "Invoice in", 0, 0),
    step(:task, "Pay supplier", 0, 2),
    step(:task, "Review", 1, 1),
    step(:branch_end, "Paid", 0, 3),
    step(:choice, "Urgent?", 1, 2),
    step(:branch_end, "Filed", 1, 3),
  ]
  var paths: List<Text> = [
    "Invoice in > Pay supplier > Paid",
    "Invoice in > Review > Urgent? > Yes: Pay supplier",
    "Urgent? > No: Filed",
  ]
  if can_ask_again { paths.push("Urgent? > Ask again: Review") }

  var chart = sketch("Invoice", ["Finance", "Manager"], steps, paths)
  if calls_off { call_off(edit chart, "Urgent?", "Pay supplier") }
  chart
}

// Two of the four outcomes leave the choice side by side.
pub fn four_way_claim() -> Chart {
  steps = [
    step(:start, "Claim in", 2, 0),
    step(:task, "Review", 2, 1),
    step(:choice, "Decision?", 2, 2),
    step(:task, "Ask the CFO", 2, 3),
    step(:task, "Refuse it", 2, 4),
    step(:task, "Hold it", 0, 2),
    step(:task, "Pay it", 1, 2),
    step(:end, "Done", 1, 5),
  ]

  sketch("Claim", ["Staff", "Manager", "Finance"], steps, [
    "Claim in > Review > Decision? > Approve: Pay it > Done",
    "Decision? > Reject: Refuse it > Done",
    "Decision? > Defer: Hold it > Done",
    "Decision? > Escalate: Ask the CFO > Done",
  ])
}

// Row 1 of the second lane is full.
pub fn crowded() -> Chart {
  row = List.filled_by(6, at => step(:task, "Task {at}", 1, 1, Column(at)))
  sketch("Crowded", ["Sales", "Mail"], row + [step(:task, "Outsider", 0, 0)], [])
}

pub fn arrows_of(chart: Chart) -> List<Text> {
  chart.arrows.map(
    arrow => "{chart.steps[arrow.from].name} {arrow.label}> {chart.steps[arrow.to].name}"
  )
}

// Each arrow that calls something off, with the names of its picks.
pub fn call_offs_of(chart: Chart) -> List<Text> {
  var found = List<Text>()
  for at, arrow in chart.arrows {
    what: Text = match arrow.call_off else continue {
      :everything => "everything"
      :steps(picks) => picks.map(pick => chart.steps[pick].name).join(", ")
    }

    found.push("{arrows_of(chart)[at]}: {what}")
  }

  found
}

// The example, whose refusal calls off these steps, or with none, everything else.
pub fn refund_calling_off(names: [Str] = []) -> Chart {
  var chart = refund()
  call_off(edit chart, "Undamaged?", "Explain the refusal", names)
  chart
}

// The example, whose refusal also starts a loop that has no way out.
pub fn refund_with_chase() -> Chart {
  var chart = refund()
  chasing = chart.add_step(step(:task, "Chase", 1, 4, column: 1))
  waiting = chart.add_step(step(:task, "Wait", 1, 5, column: 1))
  chart.connect(chasing, waiting)
  chart.connect(waiting, chasing)
  chart.connect(step_named(chart, "Explain the refusal"), chasing)
  chart
}

// One branch goes round and round, while the other closes the case.
pub fn overdue() -> Chart {
  steps = [
    step(:start, "Due", 0, 0),
    step(:task, "Chase", 0, 1),
    step(:task, "Wait", 0, 2),
    step(:choice, "Paid?", 1, 1),
    step(:end, "Closed", 1, 2),
  ]

  sketch("Overdue", ["Sales", "Finance"], steps, [
    "Due > Chase > Wait > Chase",
    "Due > Paid? > Closed",
  ])
}

// Each acceptance, with the name of its step.
pub fn acceptances_of(chart: Chart) -> List<Text> {
  chart.steps.filter_map(it => "{(try it.accepted).name} at {it.name}")
}

// Each step's lane, column and row.
pub fn places_of(chart: Chart) -> List<Text> {
  chart.steps.map(it => "{chart.lanes[it.place.lane].name} {it.place.column} {it.place.row}")
}

// Twelve branches of eight tasks run at once, and each zigzags across the lanes.
pub fn largest() -> Chart {
  var steps: List<Step> = [
    step(:start, "Begin", 5, 0),
    step(:parallel, "Split", 5, 1),
    step(:parallel, "Join", 5, 18),
    step(:end, "End", 5, 19),
  ]
  var paths: List<Text> = ["Begin > Split", "Join > End"]
  for branch in 0..12 {
    names = List.filled_by(8, at => "Task {branch}.{at}")
    for at, name in names {
      steps.push(step(:task, name, (branch + at * 2) % 12, Row(at * 2 + 2)))
    }

    paths.push("Split > {names.join(" > ")} > Join")
  }

  sketch("Largest", ["A", "B", "C", "D", "E", "F", "G", "H", "I", "J", "K", "L"], steps, paths)
}

// Counts in binary, so each digit doubles the shortest run to the dead end “Far”. A digit is 1
// while a counter lies between its Set and its Clear, and a choice that guesses it wrongly jams.
pub fn odometer(digits: Int) -> Chart {
  var steps: List<Step> = [
    step(:start, "Begin", 0, 0),
    step(:task, "Guess {digits}", 1, 0),
    step(:task, "Far", 2, 0),
  ]
  var paths: List<Text> = [
    "Begin > Guess 0",
    "Guess {digits} > Guess 0",
    "Clear {digits - 1} > Far",
  ]
  for at in 0..digits {
    row = Row(at + 1)
    steps.extend([
      step(:choice, "Guess {at}", 0, row),
      step(:parallel, "First {at}", 1, row),
      step(:parallel, "Set {at}", 2, row),
      step(:parallel, "Clear {at}", 3, row),
      step(:task, "Carry {at}", 4, row),
    ])

    paths.extend([
      "Begin > First {at}",
      "Guess {at} > First {at} > Carry {at} > Guess {at + 1}",
      "Guess {at} > Set {at} > Guess 0",
      "Guess {at} > Clear {at} > Carry {at} > Set {at} > Clear {at}",
    ])
  }

  sketch("Odometer", ["A", "B", "C", "D", "E"], steps, paths)
}

// As many steps and arrows as a map takes, thrown anywhere in a space of this size.
pub fn scattered(seed: u64, lanes: Int, columns: Int, rows: Int) -> Chart {
  require lanes * columns * rows >= max_steps

  var dice = random.new(seed), chart = Chart("Scattered", "")
  for _ in 1..lanes { chart.add_lane("") }
  while chart.steps.size < max_steps {
    (row, column) = (Row(dice.below(rows)), Column(dice.below(columns)))
    next =
      step(if dice.below(3) == 0 { :choice } else { :task }, "", dice.below(lanes), row, column)
    _ = chart.add_step(next) catch _ { continue }
  }

  while chart.arrows.size < max_arrows {
    chart.connect(dice.below(max_steps), dice.below(max_steps)) catch _ { continue }
  }

  chart
}

// Step 0 has these many arrows in and out, from and to steps that are thrown round it.
pub fn hub(kind: Kind, ins: Int, outs: Int, seed: u64) -> Chart {
  var dice = random.new(seed), chart = Chart("", "")
  chart.add_step(Step { kind, name: "", place: Place { lane: 0, column: 2, row: 3 } })
  rows = if seed % 2 == 0 { 3 } else { 7 }
  while chart.steps.size <= ins + outs {
    place = Place { lane: 0, column: Column(dice.below(6)), row: Row(dice.below(rows)) }
    other = chart.add_step(Step { kind: :task, name: "", place }) catch _ { continue }
    if other <= ins { chart.connect(other, 0) } else { chart.connect(0, other) }
  }

  chart
}

// A sound map of loops and of splits with two to four branches, each put on an arrow of another.
pub fn branching(seed: u64) -> Chart {
  var dice = random.new(seed), chart = sketch("", ["A", "B", "C"], [], [])
  (start, end) = (add_numbered(edit chart, :start), add_numbered(edit chart, :end))
  chart.connect(start, end)

  ends: List<(Kind, Kind)> = [
    (:task, :choice), (:choice, :choice), (:parallel, :parallel), (:task, :parallel),
  ]
  for _ in 0..3 {
    kinds = ends[dice.below(ends.size)]
    (first, last) = (add_numbered(edit chart, kinds.0), add_numbered(edit chart, kinds.1))
    arrow = chart.disconnect(dice.below(chart.arrows.size))
    chart.connect(arrow.from, first)
    chart.connect(last, arrow.to)
    if kinds == (:task, :choice) {
      chart.connect(first, last)
      chart.connect(last, first, "again")
      continue
    }

    for branch in 0..2 + dice.below(3) {
      has_task = branch > 0 or dice.below(2) == 0
      source = if has_task { add_numbered(edit chart, :task) } else { first }
      if has_task { chart.connect(first, source) }
      chart.connect(source, last, "way {branch}")
    }
  }

  chart
}

pub fn add_numbered(edit chart: Chart, kind: Kind) -> Size {
  at = chart.steps.size
  chart.add_step(step(kind, "{at}", at % chart.lanes.size, Row(at / chart.lanes.size)))
}

// Each step is named by its number. The arrows and call-offs that a map may not have are left out.
pub fn chart_of(net: Net) -> Chart {
  steps = List.filled_by(net.kinds.size, at => step(net.kinds[at], "{at}", at % 3, Row(at)))
  var chart = sketch("", ["A", "B", "C"], steps, [])
  for link in net.links {
    chart.connect(link.from, link.to) catch _ { continue }
    chart.set_call_off(chart.arrows.size - 1, link.call_off) catch _ { continue }
  }

  chart
}
