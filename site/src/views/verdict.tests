import test_tabs { css, open_tab }
import ../driving { faults, open_map, step, verdict }

with test_tabs

// The claim has a state before the start and one after the end, four while its two checks run,
// and one for each of its seven other arrows.
test "a sound map says how many states it has" {
  tab = open_tab("/")
  expect verdict(tab) == "1 fault"
  open_map(tab, "Expense claim")
  expect verdict(tab) == "Sound" and faults(tab).is_empty()
  expect tab.has_text(css(".verdict"), "All 13 states were explored, and no run goes wrong.")
}

// Each of six counters can be on five arrows, which makes 15,625 states, and there are four more.
test "a map isn't called sound until the limit lets the search finish" {
  tab = open_tab("/")
  open_map(tab, "Month-end close")
  expect verdict(tab) == "Undecided"
  expect tab.has_text(css(".verdict"), "stopped at its limit of 5,000 states")

  tab.type("Explore up to", "50,000 states")
  expect verdict(tab) == "Sound" and tab.has_text(css(".verdict"), "All 15,629 states")
  tab.type("Explore up to", "500 states")
  expect verdict(tab) == "Undecided" and tab.has_text(css(".verdict"), "limit of 500 states")
}

test "the limit goes back to 5,000 states at each visit" {
  tab = open_tab("/")
  open_map(tab, "Month-end close")
  tab.type("Explore up to", "50,000 states")
  expect verdict(tab) == "Sound"
  tab.reload()
  expect verdict(tab) == "Undecided" and tab.has_text(css(".verdict"), "limit of 5,000 states")
}

test "a fault that's found before the limit is reported, as perhaps not the only one" {
  tab = open_tab("/")
  open_map(tab, "Month-end close")
  tab.click(step("All locked"))
  tab.type("Kind", "Choice")
  expect verdict(tab) == "At least 1 fault"
  expect tab.has_text(css(".verdict"), "limit of 5,000 states, so there may be more.")
}
