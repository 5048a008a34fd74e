// Accepting and reopening faults, on the page.
import test_tabs { BrowserTab, css, open_tab, role, wait }
import ../chart/charts { cash_order, chase, refund_with_chase }
import ../chart/random_charts { chart_of }
import ../driving {
  faults, is_judged, open_file, open_in_another_browser, open_map, pick, step, story, verdict,
}
import ../rules/faults as troubles { Fault }
import ../rules/net { Kind }
import ../rules/nets { net_of }

with test_tabs

const apart_from_one = "Sound, apart from 1 accepted fault"
const refused = "“Refused” leaves work behind"

fn accepted_refund() -> BrowserTab {
  tab = open_tab("/")
  open_map(tab, "Refund")
  tab.click("Accept fault 1")
  tab
}

fn accepted(tab: BrowserTab) -> List<Text> { tab.texts(css(".accepted h3")) }

fn run_lengths(tab: BrowserTab) -> List<Text> { tab.texts(css(".finding small")) }

fn detail(tab: BrowserTab) -> Text { tab.texts(css(".verdict p")).join("") }

fn delete(tab: BrowserTab, name: Str) {
  tab.click(step(name))
  tab.click("Delete step")
}

test "a map whose only fault is accepted goes green, and keeps the fault's replay" {
  tab = accepted_refund()
  expect is_judged(tab, apart_from_one, "20") and tab.is_visible(css(".verdict.is-sound"))
  expect accepted(tab) == [refused] and tab.is_visible("Accepted")
  expect tab.is_visible(role(:tab, "Faults 0")) and tab.count(css(".fault-number")) == 0
  expect not tab.is_visible("Suggest a repair") and run_lengths(tab) == ["7 steps"]

  tab.click("Replay {refused}")
  wait(7s)
  expect tab.is_visible("7 of 7") and tab.count(css(".accepted .moves li")) == 7
  expect story(tab) == "The case has ended, and work is left at “Prepare the refund”."

  tab.click(each("Reopen {refused}", "Undo"))
  expect is_judged(tab, "1 fault", "20") and detail(tab) == "All 20 states were explored."
  expect tab.is_visible(role(:tab, "Faults 1")) and tab.is_visible("Suggest a repair")
  expect not tab.is_visible("Accepted") and tab.count(css("#map .fault-number")) == 1
}

test "open faults are numbered and counted without the accepted ones, which come last" {
  tab = open_tab("/")
  open_map(tab, "New hire")
  expect is_judged(tab, "3 faults", "38")
  tab.click("Accept fault 1")
  expect verdict(tab) == "2 faults" and tab.is_visible(role(:tab, "Faults 2"))
  expect detail(tab) == "All 38 states were explored. 1 other fault is accepted."
  expect faults(tab) == [
    "“First day” leaves work behind",
    "“Send the welcome pack” happens twice",
    "“Pay the signing bonus” happens twice",
  ]
  expect run_lengths(tab) == ["8 steps", "10 steps", "8 steps"]
  expect tab.texts(css(".finding .fault-number")) == ["1", "2"]
  expect ["Pay the signing bonus", "First day", "Send the welcome pack"].map(
    name => tab.texts(css("[aria-label=\"{name}\"] ~ .fault-numbers")).join("")
  ) == ["", "1", "2"]

  tab.click("Accept fault 2")
  expect verdict(tab) == "1 fault" and detail(tab).ends_with("2 other faults are accepted.")
  tab.click("Accept fault 1")
  expect is_judged(tab, "Sound, apart from 3 accepted faults", "38")
}

test "a jam, a dead end and an endless loop can't be accepted" {
  tab = open_tab("/")
  expect faults(tab) == ["“Ready to pay” waits forever"]
  expect tab.texts(css(".finding button")) == ["Replay"]

  open_file(tab, chase())
  expect faults(tab) == ["“Wait” repeats forever"]
  expect tab.texts(css(".finding button")) == ["Replay"]

  open_file(tab, chart_of(net_of([:start, :task, :task], [(0, 1), (0, 2), (1, 2)])))
  expect faults(tab) == ["“2” is a dead end", "“2” happens twice"]
  expect tab.texts(css(".finding button")) == ["Replay", "Replay", "Accept"]
  tab.click("Accept fault 2")
  expect verdict(tab) == "1 fault" and tab.texts(css("#map .fault-number")) == ["1"]
}

test "an acceptance outlasts renaming, edits elsewhere, a reload, a copy and a download" {
  set_time_limit(120s)
  tab = accepted_refund()
  tab.click(step("Refused"))
  tab.type("Name", "Declined")
  delete(tab, "Open a case")

  var shown = tab
  match each(["edited", "reloaded", "copied", "downloaded"]) {
    "reloaded" => tab.reload()
    "copied" => pick(tab, "Copy this map")
    "downloaded" => shown = open_in_another_browser(tab)
    else => {}
  }

  expect is_judged(shown, apart_from_one, "19") and run_lengths(shown) == ["6 steps"]
  expect accepted(shown) == ["“Declined” leaves work behind"]
}

test "a new fault shows beside an accepted one" {
  tab = accepted_refund()
  delete(tab, "Refunded")
  expect verdict(tab) == "1 fault" and tab.is_visible(css(".verdict.is-faulty"))
  expect detail(tab) == "All 18 states were explored. 1 other fault is accepted."
  expect faults(tab) == ["“Send the money” is a dead end", refused]
  expect run_lengths(tab) == ["8 steps", "7 steps"] and tab.is_visible("Suggest a repair")
}

test "an accepted ending doesn't hide a loop that only it can stop" {
  tab = open_tab("/")
  open_file(tab, refund_with_chase())
  tab.click("Accept fault 1")
  expect is_judged(tab, "1 fault", "28") and accepted(tab) == [refused]
  expect faults(tab) == ["“Wait” repeats forever", refused]
  expect tab.texts(css(".finding button")) == ["Replay", "Replay", "Reopen"]
  expect tab.has_text(css(".finding:not(.accepted)"), "only when another branch closes the case.")

  tab.click("Replay fault 1")
  wait(15s)
  expect tab.texts(css(".story.danger"))
    == ["The counters have been here before, and only closing the case can stop them."]

  tab.click("Reopen {refused}")
  expect is_judged(tab, "2 faults", "28")
}

test "an accepted ending covers work that waits at a join, even one that can never fire" {
  tab = open_tab("/")
  open_file(tab, cash_order())
  tab.click("Accept fault 1")
  expect is_judged(tab, apart_from_one, "37") and faults(tab) == ["“Closed” leaves work behind"]
}

test "an acceptance is kept, but isn't shown, while its fault is absent" {
  tab = accepted_refund()
  tab.press_in("Undamaged? → Explain the refusal", "enter")
  tab.click(css(".call-off-menu"))
  tab.click("Everything else")
  expect is_judged(tab, "Sound", "17") and not tab.screen().lower_ascii().contains("accepted")

  tab.click(css(".call-off-menu"))
  tab.click("Nothing")
  expect is_judged(tab, apart_from_one, "20") and accepted(tab) == [refused]
}

test "an acceptance goes when its step changes kind" {
  tab = accepted_refund()
  tab.click(step("Refused"))
  for kind in ["Branch end", "End"] { tab.type("Kind", kind) }
  expect verdict(tab) == "1 fault" and not tab.screen().lower_ascii().contains("accepted")
}

test "accepting and reopening work by keyboard, and are each one step of Undo" {
  tab = open_tab("/")
  open_map(tab, "Refund")
  tab.press_in("Replay fault 1", "tab")
  tab.press("enter")
  expect verdict(tab) == apart_from_one and tab.is_focused("Reopen {refused}")
  tab.press("space")
  expect verdict(tab) == "1 fault" and tab.is_focused("Accept fault 1")

  tab.press("ctrl+z")
  expect verdict(tab) == apart_from_one
  tab.press("ctrl+z")
  expect verdict(tab) == "1 fault" and tab.is_disabled("Undo")
  tab.press("ctrl+shift+z")
  expect verdict(tab) == apart_from_one
}

test "a map doesn't go green if the search hit its limit" {
  tab = open_tab("/")
  tab.type("Explore up to", "500 states")
  open_map(tab, "Month-end close")
  tab.click(step("All locked"))
  tab.type("Kind", "Choice")
  tab.click("Accept fault 1")
  expect verdict(tab) == "Undecided" and not tab.is_visible("Suggest a repair")
  expect detail(tab)
    == "The search stopped at its limit of 500 states. It found only 1 accepted fault, but another "
      + "may lie further on."
}

// The ending always comes before the task 2 can be found to be a dead end.
test "a map doesn't go green if a step never happens, even one whose fault is accepted" {
  tab = open_tab("/")
  open_file(tab, chart_of(net_of([:start, :task, :task, :end], [(0, 1), (0, 2), (1, 2), (1, 3)])))
  for _ in 0..2 { tab.click("Accept fault 1") }
  expect verdict(tab) == "Unfinished"
  expect detail(tab)
    == "Apart from 2 accepted faults, no run goes wrong, but some steps never happen."
  expect tab.texts(css("article.idle")) == ["1 step never happens No run gets through “2”."]
}

test "two tabs each accept a fault, and neither loses the other's" {
  (first, second) = (open_tab("/"), open_tab("/"))
  open_map(first, "New hire")
  first.click("Accept fault 1")
  second.click("Accept fault 1")
  for tab in [first, second] { expect verdict(tab) == "1 fault" and accepted(tab).size == 2 }
}

// Two counters go down a chain of 98 tasks, and can meet at any but the first.
test "a map with the most steps can have every fault accepted" {
  set_time_limit(120s)
  kinds = [Kind.start] + List.filled(98, Kind.task) + [Kind.end]
  links = List.filled_by(99, at => (Size(at), Size(at + 1)))
  var chart = chart_of(net_of(kinds, links + [(0, 2)]))
  for at in 2..99 { chart.accept(Fault { symptom: :twice_together, step: at }) }

  tab = open_tab("/")
  tab.type("Explore up to", "50,000 states")
  open_file(tab, chart)
  expect detail(tab).ends_with("97 other faults are accepted.")
  tab.click("Accept fault 1")
  expect verdict(tab) == "Sound, apart from 98 accepted faults"
}
