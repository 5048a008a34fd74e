import test_tabs { BrowserTab, becomes_true, css, open_tab, wait }
import ../chart/charts {
  chase, invoice, onboarding, payment, refund_calling_off, side_branch, two_reviews,
}
import ../driving { faults, is_judged, open_file, open_map, step, verdict }

with test_tabs

fn suggestions(tab: BrowserTab) -> List<Text> {
  tab.click("Suggest a repair")
  expect becomes_true(20s, () => not tab.is_visible("Suggest a repair"))
  tab.texts(css(".repair p"))
}

// README.md begins with this example.
test "the purchase is mended by merging the two sides of its choice" {
  tab = open_tab("/")
  tab.click("Replay fault 1")
  wait(9s)
  expect suggestions(tab) == [
    "Bring “Price right?” and “Query the supplier” together at a new choice, before “Ready to pay”.",
    "Make “Price right?” a parallel diamond.",
  ]
  tab.click("Apply repair 1")
  expect is_judged(tab, "Sound", "22") and tab.is_visible("Choice 3 → Ready to pay")
  tab.click("Undo")
  expect verdict(tab) == "1 fault"
}

test "either of the new hire's diamonds can be changed to match the other" {
  tab = open_tab("/")
  open_map(tab, "New hire")
  expect suggestions(tab) == ["Make “All set” a parallel diamond.", "Make “Get ready” a choice."]
  tab.click("Apply repair {each([1, 2])}")
  expect verdict(tab) == "Sound"
}

const join_of_three =
  "Bring “Laptop”, “Desk” and “Badge” together at a new parallel diamond, before “First day”."

test "three branches get one join, in one step of Undo" {
  tab = open_tab("/")
  open_file(tab, onboarding(["Laptop", "Desk", "Badge"]))
  expect suggestions(tab) == [join_of_three, "Make “Kick off” a choice."]
  tab.click("Apply repair 1")
  expect is_judged(tab, "Sound", "13")
  tab.click("Undo")
  expect verdict(tab) == "2 faults" and tab.count(css(".step")) == 7
}

test "branches that split at a task get a join too" {
  tab = open_tab("/")
  open_file(tab, onboarding(["Laptop", "Desk", "Badge"], split: :task))
  expect suggestions(tab) == [join_of_three]
  tab.click("Apply repair 1")
  expect is_judged(tab, "Sound", "13")
}

test "ten branches get one join, if the limit lets it be checked" {
  set_time_limit(120s)
  tab = open_tab("/")
  tab.type("Explore up to", "500 states")
  open_file(tab, onboarding(["A", "B", "C", "D", "E", "F", "G", "H", "I", "J"]))
  note = "Another change may work, but its check hit the limit."
  expect suggestions(tab) == ["Make “Kick off” a choice."] and tab.is_visible(note)

  tab.type("Explore up to", "5,000 states")
  expect suggestions(tab) == [
    "Bring “A”, “B”, “C”, “D”, “E”, “F”, “G”, “H”, “I” and “J” together at a new parallel diamond, before “First day”.",
    "Make “Kick off” a choice.",
  ]
  expect not tab.is_visible(note)
  tab.click("Apply repair 1")
  expect is_judged(tab, "Sound", "1,029")
}

test "three sides of a choice are merged, and the branch beside them is left alone" {
  tab = open_tab("/")
  open_file(tab, payment())
  expect suggestions(tab) == [
    "Bring “Card”, “Transfer” and “Cheque” together at a new choice, before “All done”.",
    "Make “Pay how?” a parallel diamond.",
  ]
  tab.click("Apply repair 1")
  expect is_judged(tab, "Sound", "19") and tab.is_visible("Receive goods → All done")
}

test "an arrow that loops back is left out of a join" {
  tab = open_tab("/")
  open_file(tab, onboarding(["Laptop", "Desk", "Badge"], can_repeat: true))
  expect suggestions(tab) == [join_of_three, "Make “Kick off” a choice."]
  tab.click("Apply repair 1")
  expect is_judged(tab, "Sound", "15") and tab.is_visible("Went well? → First day")
}

test "a dead end is offered an ending, and the offer goes when the map changes" {
  tab = open_tab("/")
  open_map(tab, "Expense claim")
  tab.click(step("Settled"))
  tab.click("Delete step")
  expect suggestions(tab) == ["Add an ending after “Pay it back”."]
  tab.type("Title", "Expenses")
  expect not tab.is_visible("Apply repair 1")
}

test "the page says so when it finds no repair" {
  tab = open_tab("/")
  open_file(tab, chase())
  expect suggestions(tab).is_empty()
  expect tab.has_text(css(".repairs"), "None of the small changes")
}

test "a repair that's too large to check isn't said not to work" {
  set_time_limit(120s)
  tab = open_tab("/")
  tab.type("Explore up to", "500 states")
  open_map(tab, "Month-end close")
  tab.click(step("Month ends"))
  tab.click("Add choice")
  tab.click("Add task")
  expect suggestions(tab).is_empty()
  expect tab.texts(css(".repairs")) == [
    "No repair could be confirmed. A change that was tried may work, but its check hit the limit.",
  ]

  tab.type("Explore up to", "50,000 states")
  expect suggestions(tab) == ["Add an ending after “Task 25”."]
}

const refusal_calls_off =
  "Have the “No” arrow from “Undamaged?” to “Explain the refusal” call off everything else"

test "the refund is mended by calling off the other branch" {
  tab = open_tab("/")
  open_map(tab, "Refund")
  expect suggestions(tab) == ["{refusal_calls_off}."]
  tab.click("Apply repair 1")
  expect is_judged(tab, "Sound", "17")
}

test "a repair that widens picks says so" {
  tab = open_tab("/")
  open_file(tab, refund_calling_off(["Prepare the refund"]))
  expect suggestions(tab) == ["{refusal_calls_off}, and not just the steps that you picked."]
}

test "two refusals call off each other's review, in one step of Undo" {
  tab = open_tab("/")
  open_file(tab, two_reviews())
  expect is_judged(tab, "1 fault", "29")
  expect suggestions(tab) == [
    "Have the “No” arrows from “Terms OK?” and “In budget?” to “Refused” call off everything else.",
  ]
  tab.click("Apply repair 1")
  expect is_judged(tab, "Sound", "17") and tab.count(css(".calls-off")) == 2
  tab.click("Undo")
  expect is_judged(tab, "1 fault", "29") and tab.count(css(".calls-off")) == 0
}

test "the endings that leave work behind become branch endings, in one step of Undo" {
  tab = open_tab("/")
  open_file(tab, side_branch())
  expect suggestions(tab) == ["Make “Paid” and “Told” branch endings."]
  tab.click("Apply repair 1")
  expect is_judged(tab, "Sound", "11")
  tab.click("Undo")
  expect verdict(tab) == "2 faults"

  tab.click(step("Told"))
  tab.type("Kind", "Branch end")
  expect suggestions(tab) == ["Make “Paid” a branch ending."]
}

test "repairs are the same with a fault accepted, and don't undo the acceptance" {
  tab = open_tab("/")
  open_map(tab, "New hire")
  before = suggestions(tab)
  tab.click("Accept fault 1")
  expect suggestions(tab) == before
  tab.click("Apply repair 1")
  expect verdict(tab) == "Sound"

  tab.click(step("All set"))
  tab.type("Kind", "Choice")
  expect verdict(tab) == "2 faults" and tab.is_visible("Accepted")
}

test "a call-off that would still let the supplier be paid twice isn't offered" {
  tab = open_tab("/")
  open_file(tab, invoice())
  expect is_judged(tab, "1 fault", "19") and faults(tab) == ["“Pay supplier” happens twice"]
  expect tab.texts(css(".finding small")) == ["3 steps"]
  expect suggestions(tab) == []
}
