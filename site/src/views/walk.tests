import test_tabs { BrowserTab, css, open_tab, wait }
import ../chart/charts { invoice, onboarding, refund_calling_off, side_branch }
import ../chart/examples { expense_claim, purchase, refund }
import ../driving { arrows_with, open_file, open_map, step, story }

with test_tabs

fn click_steps(tab: BrowserTab, names: [Str]) {
  for name in names { tab.click(step(name)) }
}

test "a join refuses to fire by hand until each arrow holds a counter" {
  tab = open_tab("/")
  open_map(tab, "Expense claim")
  tab.click("Walk through it")
  click_steps(tab, [
    "Trip over", "Fill in the claim", "Submitted", "Check the budget", "Both checked",
  ])
  expect tab.is_visible("“Both checked” still needs a counter from “Check the receipts”.")
  expect tab.texts(css(".ready")) == ["Check the receipts"]
  wait(1s)
  expect arrows_with(tab, expense_claim(), "counter")
    == ["Check the budget → Both checked", "Submitted → Check the receipts"]

  click_steps(tab, ["Check the receipts", "Both checked", "In order?"])
  expect tab.is_visible("Choose one of the signposts on its arrows.")
  tab.click("In order? → Yes")
  click_steps(tab, ["Pay it back", "Settled"])
  expect story(tab) == "The case has ended cleanly." and tab.count(css(".walk li")) == 9
  expect tab.texts(css(".walk li"))[5] == "Both checked (joins 2 branches) Manager"
}

test "a step that's clicked twice happens once" {
  tab = open_tab("/")
  tab.click("Walk through it")
  click_steps(tab, ["Need arises", "Need arises", "Write the request", "Write the request"])
  expect tab.is_visible("The case has already started.")
  expect tab.is_visible("No counter is waiting at “Write the request”.")
  expect tab.is_visible("2 of 2")
}

test "a replay can be taken down the other side of a choice" {
  tab = open_tab("/")
  tab.click("Replay fault 1")
  tab.type("Place in the run", "8")
  tab.click("Price right? → No")
  tab.click(step("Query the supplier"))
  wait(1s)
  expect story(tab) == "Nothing can move. Work is stuck at “Ready to pay”."
  expect arrows_with(tab, purchase(), "awaited") == ["Price right? → Ready to pay"]
  expect tab.count(css(".walk li")) == 10 and tab.count(css(".finding li")) == 0
}

test "a case goes on after a branch ending, until one takes the last counter" {
  var chart = side_branch()
  for ending in 3..5 { chart.set_kind(ending, :branch_end) }
  tab = open_tab("/")
  open_file(tab, chart)
  tab.click("Walk through it")
  click_steps(tab, ["Approved", "Tell requester", "Told", "Told"])
  expect story(tab) == "Told" and tab.is_visible("No counter is waiting at “Told”.")
  click_steps(tab, ["Pay", "Paid"])
  expect story(tab) == "The case has ended cleanly."
}

test "a walk points out a task's second time, unless a loop came in between" {
  tab = open_tab("/")
  open_file(tab, invoice(calls_off: true, can_ask_again: true))
  tab.click("Walk through it")
  click_steps(tab, ["Invoice in", "Review", "Pay supplier", "Paid"])
  asks_again = each(false, true)
  if asks_again {
    tab.click("Urgent? → Ask again")
    tab.click(step("Review"))
  }

  tab.click("Urgent? → Yes")
  tab.click(step("Pay supplier"))
  expect story(tab)
    == if asks_again { "Pay supplier" } else { "“Pay supplier” has now been done twice." }
}

test "counters are marked while two wait at a task, and not just because it was done twice" {
  tab = open_tab("/")
  open_file(tab, onboarding(["Laptop", "Desk", "Badge", "Keys"]))
  tab.click("Walk through it")
  click_steps(tab, [
    "Offer signed", "Kick off", "Laptop", "Desk", "Badge", "Keys", "First day", "First day",
  ])
  wait(1s)
  expect tab.texts(css(".story.danger")) == ["“First day” now has to be done twice."]
  expect tab.count(css(".counter.at-fault")) == 2

  tab.click(step("First day"))
  wait(1s)
  expect tab.texts(css(".story.danger")) == ["“First day” has now been done twice."]
  expect tab.count(css(".counter")) == 2 and tab.count(css(".counter.at-fault")) == 0
}

test "a counter that's called off is seen to go, and the story says where it was waiting" {
  tab = open_tab("/")
  open_file(tab, refund_calling_off())
  tab.click("Walk through it")
  click_steps(tab, [
    "Parcel returned", "Open a case", "Case opened", "Prepare the refund", "Inspect the item",
  ])
  tab.click("Undamaged? → No")
  wait(200ms)
  expect tab.count(css(".called-off .disc")) == 1
  wait(1s)
  expect tab.count(css(".called-off .disc")) == 0
  expect arrows_with(tab, refund(), "called-off") == ["Prepare the refund → Both done"]
  expect arrows_with(tab, refund(), "counter") == ["Undamaged? → Explain the refusal"]
  expect story(tab) == "Undamaged? → No Work waiting at “Both done” is called off."

  click_steps(tab, ["Explain the refusal", "Refused"])
  expect story(tab) == "The case has ended cleanly." and tab.count(css(".called-off")) == 0
  expect tab.texts(css(".walk li", showing: "called off"))
    == ["Undamaged? → No Work waiting at “Both done” is called off. Warehouse"]
}

test "a call-off is told even if the same move jams, but not if it finds nothing to call off" {
  var chart = refund_calling_off(["Prepare the refund"])
  chart.set_call_off(8, chart.arrows[6].call_off)

  // “Both done” and “Put it back in stock” become dead ends.
  for arrow in [10, 9] { chart.disconnect(arrow) }
  tab = open_tab("/")
  open_file(tab, chart)
  tab.click("Walk through it")
  click_steps(tab, ["Parcel returned", "Open a case", "Case opened", "Inspect the item"])
  is_prepared = each(true, false)
  if is_prepared { tab.click(step("Prepare the refund")) }
  tab.click("Undamaged? → Yes")
  expect story(tab)
    == if is_prepared {
      "Nothing can move. Work is stuck at “Both done” and “Put it back in stock”."
    } else {
      "Nothing can move. Work is stuck at “Put it back in stock”. "
        + "Work waiting at “Prepare the refund” is called off."
    }
}
