// Small maps for tests. First come those for editing and drawing, and then those with a jam, a
// doubled task, work that's left behind or called off, and an endless loop.
import ../rules/net { Kind }
import ./chart { Chart, Column, Step }
import ./examples { refund }
import ./sketch { call_off, sketch, step, step_named }

pub fn letter() -> Chart {
  steps = [
    step(:start, "Begin", 0, 0),
    step(:task, "Write", 0, 1),
    step(:task, "Post", 2, 2),
    step(:end, "Sent", 2, 3),
  ]

  sketch("Letter", ["Sales", "Legal", "Mail"], steps, ["Begin > Write > urgent: Post > Sent"])
}

// Row 1 of the second lane is full.
pub fn crowded() -> Chart {
  row = List.filled_by(6, at => step(:task, "Task {at}", 1, 1, Column(at)))
  sketch("Crowded", ["Sales", "Mail"], row + [step(:task, "Outsider", 0, 0)], [])
}

// Two of the four outcomes leave the choice side by side.
pub fn four_way_claim() -> Chart {
  steps = [
    step(:start, "Claim in", 2, 0),
    step(:task, "Review", 2, 1),
    step(:choice, "Decision?", 2, 2),
    step(:task, "Ask the CFO", 2, 3),
    step(:task, "Refuse it", 2, 4),
    step(:task, "Hold it", 0, 2),
    step(:task, "Pay it", 1, 2),
    step(:end, "Done", 1, 5),
  ]

  sketch("Claim", ["Staff", "Manager", "Finance"], steps, [
    "Claim in > Review > Decision? > Approve: Pay it > Done",
    "Decision? > Reject: Refuse it > Done",
    "Decision? > Defer: Hold it > Done",
    "Decision? > Escalate: Ask the CFO > Done",
  ])
}

// The join waits for all three ways to pay.
pub fn payment() -> Chart {
  steps = [
    step(:start, "Ordered", 0, 0),
    step(:task, "Receive goods", 0, 2),
    step(:choice, "Pay how?", 1, 1, column: 1),
    step(:task, "Card", 1, 2),
    step(:task, "Transfer", 1, 2, column: 1),
    step(:task, "Cheque", 1, 2, column: 2),
    step(:parallel, "All done", 1, 3, column: 1),
    step(:end, "Closed", 1, 4, column: 1),
  ]

  sketch("Payment", ["Stores", "Finance"], steps, [
    "Ordered > Receive goods > All done > Closed",
    "Ordered > Pay how? > Card > All done",
    "Pay how? > Transfer > All done",
    "Pay how? > Cheque > All done",
  ])
}

// The tasks start together, and nothing waits for them all.
pub fn onboarding(tasks: List<Text>, split: Kind = :parallel, can_repeat: Bool = false) -> Chart {
  var steps: List<Step> = [
    step(:start, "Offer signed", 0, 0),
    step(split, "Kick off", 0, 1),
    step(:task, "First day", 0, 3),
    step(:end, "Hired", 0, 5),
  ]
  var paths: List<Text> = ["Offer signed > Kick off"]
  for at, name in tasks {
    steps.push(step(:task, name, at % 3, 2, Column(at / 3)))
    paths.push("Kick off > {name} > First day")
  }

  if can_repeat {
    steps.push(step(:choice, "Went well?", 0, 4))
    paths.extend(["First day > Went well? > Hired", "Went well? > First day"])
  } else {
    paths.push("First day > Hired")
  }

  sketch("Onboarding", ["HR", "Facilities", "Security"], steps, paths)
}

// An urgent invoice goes to be paid, though it may have been paid already.
pub fn invoice(calls_off: Bool = false, can_ask_again: Bool = false) -> Chart {
  steps = [
    step(:start, "Invoice in", 0, 0),
    step(:task, "Pay supplier", 0, 2),
    step(:task, "Review", 1, 1),
    step(:branch_end, "Paid", 0, 3),
    step(:choice, "Urgent?", 1, 2),
    step(:branch_end, "Filed", 1, 3),
  ]
  var paths: List<Text> = [
    "Invoice in > Pay supplier > Paid",
    "Invoice in > Review > Urgent? > Yes: Pay supplier",
    "Urgent? > No: Filed",
  ]
  if can_ask_again { paths.push("Urgent? > Ask again: Review") }

  var chart = sketch("Invoice", ["Finance", "Manager"], steps, paths)
  if calls_off { call_off(edit chart, "Urgent?", "Pay supplier") }
  chart
}

// A payment may have to be tried again, and an urgent invoice goes to be paid as well.
pub fn invoice_with_retry() -> Chart {
  var chart = invoice(calls_off: true)
  (paying, paid) = (step_named(chart, "Pay supplier"), step_named(chart, "Paid"))
  chart.disconnect(1)
  went_through = chart.add_step(step(:choice, "Went through?", 0, 3, column: 1))
  chart.connect(paying, went_through)
  chart.connect(went_through, paying)
  chart.connect(went_through, paid)
  chart
}

// A side branch runs beside the real work, and each has an ending.
pub fn side_branch() -> Chart {
  steps = [
    step(:start, "Approved", 0, 0),
    step(:task, "Pay", 0, 1),
    step(:task, "Tell requester", 1, 1),
    step(:end, "Paid", 0, 2),
    step(:end, "Told", 1, 2),
  ]

  sketch("Side branch", ["Finance", "Support"], steps, [
    "Approved > Pay > Paid",
    "Approved > Tell requester > Told",
  ])
}

// The join can't fire after “Cash”, but another branch always closes the case.
pub fn cash_order() -> Chart {
  steps = [
    step(:start, "Order in", 0, 0),
    step(:task, "Ship", 0, 1),
    step(:task, "Check credit", 1, 1),
    step(:choice, "Pay how?", 2, 1),
    step(:end, "Closed", 0, 2),
    step(:task, "Card", 2, 2),
    step(:branch_end, "Cash", 2, 2, column: 1),
    step(:parallel, "Ready", 1, 3),
    step(:branch_end, "Booked", 1, 4),
  ]

  sketch("Cash order", ["Stores", "Finance", "Sales"], steps, [
    "Order in > Ship > Closed",
    "Order in > Check credit > Ready > Booked",
    "Order in > Pay how? > Card > Ready",
    "Pay how? > Cash",
  ])
}

// Legal and Finance review at once, and either can say no. Finance refuses, and Legal's arrow leads
// to `legal_no`.
pub fn two_reviews(legal_no: Str = "Refused", needs_space: Bool = false) -> Chart {
  var steps: List<Step> = [
    step(:start, "Need", 0, 0),
    step(:task, "Write case", 0, 1),
    step(:parallel, "Both review", 1, 1),
    step(:task, "Review contract", 1, 2),
    step(:choice, "Terms OK?", 1, 3),
    step(:task, "Check budget", 2, 2),
    step(:choice, "In budget?", 2, 3),
    step(:parallel, "Both agree", 1, 4),
    step(:end, "Ordered", 1, 6),
    step(:end, "Refused", 2, 5),
  ]
  var paths: List<Text> = [
    "Need > Write case > Both review > Review contract > Terms OK? > Yes: Both agree",
    "Both review > Check budget > In budget? > Yes: Both agree",
    "Terms OK? > No: {legal_no}",
    "In budget? > No: Refused",
  ]
  if needs_space {
    steps.extend([step(:task, "Clear space", 0, 4), step(:parallel, "Ready", 1, 5)])
    paths.extend(["Need > Clear space > Ready", "Both agree > Ready > Ordered"])
  } else {
    paths.push("Both agree > Ordered")
  }

  sketch("Two reviews", ["Requester", "Legal", "Finance"], steps, paths)
}

// The example, whose refusal calls off these steps, or with none, everything else.
pub fn refund_calling_off(names: [Str] = []) -> Chart {
  var chart = refund()
  call_off(edit chart, "Undamaged?", "Explain the refusal", names)
  chart
}

// Yes leaves the rework, and leads to a loop that has no way out.
pub fn chase(is_rework_drawn_first: Bool = true) -> Chart {
  steps = [
    step(:start, "Begin", 0, 0),
    step(:task, "Draft", 0, 1),
    step(:choice, "OK?", 0, 2),
    step(:task, "Chase", 0, 3),
    step(:task, "Wait", 0, 4),
  ]

  (no, yes) = ("OK? > No: Draft", "OK? > Yes: Chase > Wait > Chase")
  (first, second) = if is_rework_drawn_first { (no, yes) } else { (yes, no) }
  sketch("Chase", ["Sales"], steps, ["Begin > Draft > OK?", first, second])
}

// One branch goes round and round, while the other closes the case.
pub fn overdue() -> Chart {
  steps = [
    step(:start, "Due", 0, 0),
    step(:task, "Chase", 0, 1),
    step(:task, "Wait", 0, 2),
    step(:choice, "Paid?", 1, 1),
    step(:end, "Closed", 1, 2),
  ]

  sketch("Overdue", ["Sales", "Finance"], steps, [
    "Due > Chase > Wait > Chase",
    "Due > Paid? > Closed",
  ])
}

// The example, whose refusal also starts a loop that has no way out.
pub fn refund_with_chase() -> Chart {
  var chart = refund()
  chasing = chart.add_step(step(:task, "Chase", 1, 4, column: 1))
  waiting = chart.add_step(step(:task, "Wait", 1, 5, column: 1))
  chart.connect(chasing, waiting)
  chart.connect(waiting, chasing)
  chart.connect(step_named(chart, "Explain the refusal"), chasing)
  chart
}

// An ending can stop the chasing. Nothing can stop the arguing, unless it leads to “Settled”.
pub fn dispute(can_settle: Bool) -> Chart {
  var steps: List<Step> = [
    step(:start, "Due", 0, 0),
    step(:choice, "Disputed?", 0, 1),
    step(:task, "Remind", 0, 2),
    step(:task, "Argue", 1, 2),
    step(:task, "Chase", 0, 3),
    step(:end, "Closed", 0, 3, column: 1),
    step(:task, "Wait", 0, 4),
    step(:task, "Escalate", 1, 3),
  ]
  if can_settle { steps.push(step(:end, "Settled", 1, 4)) }

  sketch("Dispute", ["Sales", "Legal"], steps, [
    "Due > Disputed? > Remind > Chase > Wait > Chase",
    "Remind > Closed",
    "Disputed? > Argue > Escalate > {if can_settle { "Settled" } else { "Argue" }}",
  ])
}
