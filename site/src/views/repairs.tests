import test_tabs { BrowserTab, becomes_true, css, open_tab }
import ../driving { open_map, step, verdict }

with test_tabs

fn suggestions(tab: BrowserTab) -> List<Text> {
  tab.click("Suggest a repair")
  expect becomes_true(20s, () => not tab.is_visible("Suggest a repair"))
  tab.texts(css(".repair p"))
}

test "the purchase is mended by merging the two sides of its choice" {
  tab = open_tab("/")
  expect suggestions(tab) == [
    "Bring “Price right?” and “Query the supplier” together at a new choice, before “Ready to pay”.",
    "Make “Price right?” a parallel diamond.",
  ]
  tab.click("Apply repair 1")
  expect verdict(tab) == "Sound" and tab.is_visible("Choice 3 → Ready to pay")
  tab.click("Undo")
  expect verdict(tab) == "1 fault"
}

test "either of the new hire's diamonds can be changed to match the other" {
  tab = open_tab("/")
  open_map(tab, "New hire")
  expect suggestions(tab) == ["Make “All set” a parallel diamond.", "Make “Get ready” a choice."]
  tab.click("Apply repair {each([1, 2])}")
  expect verdict(tab) == "Sound"
}

test "a dead end is offered an ending, and the offer goes when the map changes" {
  tab = open_tab("/")
  open_map(tab, "Expense claim")
  tab.click(step("Settled"))
  tab.click("Delete step")
  expect suggestions(tab) == ["Add an ending after “Pay it back”."]
  tab.type("Title", "Expenses")
  expect not tab.is_visible("Apply repair 1")
}

test "the page says so when it finds no repair" {
  tab = open_tab("/")
  open_map(tab, "Refund")
  expect suggestions(tab).is_empty()
  expect tab.has_text(css(".repairs"), "None of the small changes")
}

test "a repair that's too large to check isn't said not to work" {
  set_time_limit(120s)
  tab = open_tab("/")
  tab.type("Explore up to", "500 states")
  open_map(tab, "Month-end close")
  tab.click(step("Month ends"))
  tab.click("Add choice")
  tab.click("Add task")
  expect suggestions(tab).is_empty()
  expect tab.texts(css(".repairs")) == [
    "No repair could be confirmed. A change that was tried may work, but its check hit the limit.",
  ]

  tab.type("Explore up to", "50,000 states")
  expect suggestions(tab) == ["Add an ending after “Task 25”."]
}
