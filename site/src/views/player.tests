import test_tabs { css, open_tab, role, wait }
import ../chart/charts { chase }
import ../chart/examples { month_end, new_hire, purchase, refund }
import ../chart/sketch
import ../driving { arrows_with, faults, open_file, open_map, step, steps_with, story }

with test_tabs

test "a jam plays through to counters that are stuck, and the arrow that stays empty" {
  tab = open_tab("/")
  tab.click("Replay fault 1")
  expect tab.texts(css(".moves li")) == [
    "Need arises Requester",
    "Write the request Requester",
    "Review the request Manager",
    "Approved? → Yes Manager",
    "Place the order Purchasing",
    "Order placed (starts 2 branches) Purchasing",
    "Receive the goods Requester",
    "Check the invoice Finance",
    "Price right? → Yes Finance",
  ]

  wait(9s)
  expect story(tab) == "Nothing can move. Work is stuck at “Ready to pay”."
  expect arrows_with(tab, purchase(), "counter.at-fault")
    == ["Receive the goods → Ready to pay", "Price right? → Ready to pay"]
  expect arrows_with(tab, purchase(), "awaited") == ["Query the supplier → Ready to pay"]
  expect tab.is_visible("9 of 9") and tab.is_disabled("Step forward")

  tab.click("Play")
  expect tab.is_visible("1 of 9") and arrows_with(tab, purchase(), "awaited").is_empty()
}

test "a replay can be paused, stepped and scrubbed" {
  tab = open_tab("/")
  tab.click("Replay fault 1")
  tab.click("Pause")
  wait(3s)
  expect arrows_with(tab, purchase(), "counter") == ["Need arises → Write the request"]

  tab.click("Step forward")
  tab.click("Step forward")
  tab.click("Step back")
  expect story(tab) == "Write the request"
  expect arrows_with(tab, purchase(), "used")
    == ["Need arises → Write the request", "Write the request → Review the request"]

  tab.type("Place in the run", "6")
  expect arrows_with(tab, purchase(), "counter")
    == ["Order placed → Receive the goods", "Order placed → Check the invoice"]
  tab.click(css(".moves button", showing: "Approved?"))
  expect tab.is_visible("4 of 9") and story(tab) == "Approved? → Yes"
  expect tab.texts(css(".moves [aria-current=true]")) == ["Approved? → Yes Manager"]
  expect steps_with(tab, purchase(), "active") == ["Approved?"]
}

test "a doubled task has two counters, and an early ending leaves one" {
  tab = open_tab("/")
  open_map(tab, "New hire")
  tab.click("Replay fault 1")
  tab.type("Place in the run", "8")
  expect arrows_with(tab, new_hire(), "counter.at-fault") == ["All set → Pay the signing bonus"]
  expect tab.texts(css(".counter")) == ["2"]
  expect story(tab) == "“Pay the signing bonus” now has to be done twice."

  open_map(tab, "Refund")
  tab.click("Replay fault 1")
  tab.type("Place in the run", "7")
  expect arrows_with(tab, refund(), "counter.at-fault") == ["Case opened → Prepare the refund"]
  expect story(tab) == "The case has ended, and work is left at “Prepare the refund”."
}

test "a replay names its own doubled task, when another is doubled at the same moment" {
  steps = [
    sketch.step(:start, "Begin", 0, 0),
    sketch.step(:task, "Check", 1, 0),
    sketch.step(:task, "Order", 0, 1),
    sketch.step(:task, "Pay", 0, 2),
    sketch.step(:task, "Ship", 1, 2),
    sketch.step(:end, "End", 0, 3),
  ]

  paths: List<Text> = ["Begin > Order > Pay > End", "Begin > Check > Order > Ship > End"]
  tab = open_tab("/")
  open_file(tab, sketch.sketch("Order", ["Sales", "Store"], steps, paths))
  expect faults(tab)[3] == "“Ship” happens twice"
  tab.click("Replay fault 4")
  wait(4s)
  expect story(tab) == "“Pay” and “Ship” now have to be done twice."
}

test "opening another map ends a replay that's in full swing" {
  tab = open_tab("/")
  tab.click("Replay fault 1")
  wait(6s)
  open_map(tab, "New hire")
  wait(1s)
  expect tab.count(css(".counter")) == 0 and not tab.is_visible("Done")
}

test "an endless loop is replayed for one lap, and an edit ends the replay" {
  tab = open_tab("/")
  open_map(tab, "Expense claim")
  tab.click(step("Settled"))
  tab.type("Kind", "Task")
  tab.click("Arrow to…")
  tab.click(role(:menuitem, "Pay it back Finance"))
  tab.click("Replay fault 1")
  wait(15s)
  expect story(tab) == "The counters have been here before, and can never reach an ending."

  tab.type("Title", "Expenses")
  expect tab.count(css(".counter")) == 0
}

test "the replay of an endless loop leaves the rework, and goes round the trap" {
  tab = open_tab("/")
  open_file(tab, chase())
  expect faults(tab) == ["“Wait” repeats forever"]

  tab.click("Replay fault 1")
  expect tab.texts(css(".moves li")) == [
    "Begin Sales",
    "Draft Sales",
    "OK? → Yes Sales",
    "Chase Sales",
    "Wait Sales",
    "Chase Sales",
  ]

  tab.type("Place in the run", "6")
  expect arrows_with(tab, chase(), "counter") == ["Chase → Wait"]
}

test "a lap isn't called endless once a lower limit has taken its loop off the list" {
  set_time_limit(120s)
  var chart = month_end()
  closed = sketch.step_named(chart, "Books closed")
  chart.set_kind(closed, :task)
  audit = chart.add_step(sketch.step(:task, "Audit", 2, 8))
  chart.connect(closed, audit)
  chart.connect(audit, closed)

  tab = open_tab("/")
  open_file(tab, chart)
  tab.type("Explore up to", "50,000 states")
  tab.click("Replay fault 1")
  tab.type("Place in the run", "30")
  expect story(tab) == "The counters have been here before, and can never reach an ending."
  tab.type("Explore up to", "500 states")
  expect faults(tab).is_empty() and tab.texts(css(".story.danger")) == ["Books closed"]
}
