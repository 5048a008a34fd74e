// The maps that a first visit begins with. Each shows a different answer of the checker.
import ./chart { Chart, Row, Step }
import ./sketch { call_off, sketch, step }

pub fn all() -> List<Chart> {
  [purchase(), new_hire(), refund(), expense_claim(), month_end(), joint_review()]
}

pub fn blank() -> Chart {
  sketch("New process", ["Requester", "Manager", "Finance"], [], [])
}

// The join waits for both sides of a choice.
pub fn purchase() -> Chart {
  steps = [
    step(:start, "Need arises", 0, 0),
    step(:task, "Write the request", 0, 1),
    step(:task, "Review the request", 1, 1),
    step(:choice, "Approved?", 1, 2),
    step(:task, "Place the order", 2, 2),
    step(:parallel, "Order placed", 2, 3),
    step(:task, "Receive the goods", 0, 4),
    step(:task, "Check the invoice", 3, 3),
    step(:choice, "Price right?", 3, 4),
    step(:task, "Query the supplier", 2, 5),
    step(:parallel, "Ready to pay", 3, 5),
    step(:task, "Pay the supplier", 3, 5, column: 1),
    step(:end, "Paid", 3, 6, column: 1),
  ]

  sketch("Purchase", ["Requester", "Manager", "Purchasing", "Finance"], steps, [
    "Need arises > Write the request > Review the request > Approved? > No: Write the request",
    "Approved? > Yes: Place the order > Order placed > Receive the goods > Ready to pay",
    "Order placed > Check the invoice > Price right? > Yes: Ready to pay",
    "Price right? > No: Query the supplier > Ready to pay > Pay the supplier > Paid",
  ])
}

// Parallel branches meet at a diamond that doesn't wait.
pub fn new_hire() -> Chart {
  steps = [
    step(:start, "Offer accepted", 1, 0),
    step(:task, "Sign the contract", 1, 1),
    step(:parallel, "Get ready", 1, 2),
    step(:task, "Find a desk", 0, 3),
    step(:task, "Order a laptop", 2, 2),
    step(:task, "Create accounts", 2, 3),
    step(:choice, "All set", 1, 4),
    step(:task, "Pay the signing bonus", 3, 5),
    step(:task, "Send the welcome pack", 1, 6),
    step(:end, "First day", 1, 7),
  ]

  sketch("New hire", ["Facilities", "HR", "IT", "Payroll"], steps, [
    "Offer accepted > Sign the contract > Get ready > Find a desk > All set",
    "Get ready > Order a laptop > Create accounts > All set",
    "All set > Pay the signing bonus > Send the welcome pack > First day",
  ])
}

// One branch can close the case while the other is still at work.
pub fn refund() -> Chart {
  steps = [
    step(:start, "Parcel returned", 1, 0),
    step(:task, "Open a case", 1, 1),
    step(:parallel, "Case opened", 1, 2),
    step(:task, "Inspect the item", 2, 2),
    step(:task, "Prepare the refund", 0, 3),
    step(:choice, "Undamaged?", 2, 3),
    step(:task, "Explain the refusal", 1, 4),
    step(:end, "Refused", 1, 5),
    step(:task, "Put it back in stock", 2, 5),
    step(:parallel, "Both done", 0, 6),
    step(:task, "Send the money", 0, 7),
    step(:end, "Refunded", 1, 7),
  ]

  sketch("Refund", ["Finance", "Support", "Warehouse"], steps, [
    "Parcel returned > Open a case > Case opened > Prepare the refund > Both done",
    "Case opened > Inspect the item > Undamaged? > No: Explain the refusal > Refused",
    "Undamaged? > Yes: Put it back in stock > Both done > Send the money > Refunded",
  ])
}

// This one is sound, though it has a loop.
pub fn expense_claim() -> Chart {
  steps = [
    step(:start, "Trip over", 0, 0),
    step(:task, "Fill in the claim", 0, 1),
    step(:parallel, "Submitted", 1, 1),
    step(:task, "Check the budget", 1, 2),
    step(:task, "Check the receipts", 2, 2),
    step(:parallel, "Both checked", 1, 3),
    step(:choice, "In order?", 1, 4),
    step(:task, "Find what's missing", 0, 3),
    step(:task, "Pay it back", 2, 5),
    step(:end, "Settled", 2, 6),
  ]

  sketch("Expense claim", ["Employee", "Manager", "Finance"], steps, [
    "Trip over > Fill in the claim > Submitted > Check the budget > Both checked",
    "Submitted > Check the receipts > Both checked > In order? > Yes: Pay it back > Settled",
    "In order? > No: Find what's missing > Fill in the claim",
  ])
}

// So much happens at once that the usual limit is too low to decide it.
pub fn month_end() -> Chart {
  checklists = [
    ["Send last invoices", "Match payments", "Chase debts", "Lock sales"],
    ["Enter last bills", "Match orders", "Accrue the rest", "Lock purchases"],
    ["Fetch statements", "Reconcile banks", "Revalue currency", "Lock cash"],
    ["Collect timesheets", "Post wages", "Accrue leave", "Lock payroll"],
    ["Count the stock", "Explain gaps", "Value the stock", "Lock stock"],
    ["Add new assets", "Retire old assets", "Depreciate", "Lock assets"],
  ]

  var steps: List<Step> = [
    step(:start, "Month ends", 2, 0),
    step(:parallel, "Begin the close", 2, 1),
    step(:parallel, "All locked", 2, 6),
    step(:end, "Books closed", 2, 7),
  ]
  var paths: List<Text> = ["Month ends > Begin the close", "All locked > Books closed"]
  for lane, tasks in checklists {
    for at, name in tasks { steps.push(step(:task, name, lane, Row(at + 2))) }
    paths.push("Begin the close > {tasks.join(" > ")} > All locked")
  }

  sketch(
    "Month-end close",
    ["Sales", "Purchasing", "Treasury", "Payroll", "Warehouse", "Assets"],
    steps,
    paths,
  )
}

// This is sound because either review calls the other off, and the last two branches just finish.
pub fn joint_review() -> Chart {
  steps = [
    step(:start, "Contract needed", 0, 0),
    step(:task, "Write the case", 0, 1),
    step(:parallel, "Both review", 1, 1),
    step(:task, "Review the terms", 1, 2),
    step(:choice, "Terms OK?", 1, 3),
    step(:task, "Check the budget", 2, 2),
    step(:choice, "In budget?", 2, 3),
    step(:end, "Refused", 2, 3, column: 1),
    step(:parallel, "Both agree", 1, 4),
    step(:task, "Sign the contract", 1, 5),
    step(:branch_end, "Signed", 1, 6),
    step(:task, "Tell the team", 0, 5),
    step(:branch_end, "Told", 0, 6),
  ]

  var chart = sketch("Joint review", ["Requester", "Legal", "Finance"], steps, [
    "Contract needed > Write the case > Both review > Review the terms > Terms OK?",
    "Both review > Check the budget > In budget? > Yes: Both agree",
    "Terms OK? > Yes: Both agree > Sign the contract > Signed",
    "Both agree > Tell the team > Told",
    "Terms OK? > No: Write the case",
    "In budget? > No: Refused",
  ])

  call_off(edit chart, "Terms OK?", "Write the case", [
    "Check the budget", "In budget?", "Both agree",
  ])
  call_off(edit chart, "In budget?", "Refused")
  chart
}
