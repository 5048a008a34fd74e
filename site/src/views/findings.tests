import test_tabs { BrowserTab, css, open_tab, role, wait }
import ../chart/chart { Chart }
import ../chart/charts {
  dispute, invoice, invoice_with_retry, overdue, refund_calling_off, two_reviews,
}
import ../chart/examples { month_end, purchase, refund }
import ../chart/large_charts { odometer }
import ../chart/sketch { call_off, step_named }
import ../rules/net { CallOff }
import ../driving {
  arrows_with, faults, is_judged, open_file, open_in_another_browser, open_map, pick, step,
  steps_with, story, toggle_picks, verdict,
}

with test_tabs

test "the purchase's join is reported, with the arrow that it waits for" {
  tab = open_tab("/")
  expect faults(tab) == ["“Ready to pay” waits forever"]
  expect tab.has_text(css(".finding"), "none can come from “Query the supplier”.")
  expect tab.bounding_box(css("#map .fault-number"))
    .overlaps(tab.bounding_box(step("Ready to pay")))
}

test "the steps that a jam cuts off are listed, and drawn faintly" {
  tab = open_tab("/")
  expect tab.texts(css("article.idle"))
    == ["2 steps never happen No run gets through “Pay the supplier” or “Paid”."]
  expect steps_with(tab, purchase(), "idle") == ["Ready to pay", "Pay the supplier", "Paid"]
}

test "doubled tasks and early endings are reported, and numbered alike on the map" {
  tab = open_tab("/")
  open_map(tab, "New hire")
  expect faults(tab) == [
    "“Pay the signing bonus” happens twice",
    "“First day” leaves work behind",
    "“Send the welcome pack” happens twice",
  ]
  expect tab.texts(css("#map .fault-number")) == ["1", "3", "2"]
  expect tab.texts(css(".finding small")) == ["8 steps", "8 steps", "10 steps"]

  open_map(tab, "Refund")
  expect faults(tab) == ["“Refused” leaves work behind"]
  expect tab.has_text(css(".finding"), "work still waits at “Prepare the refund”.")
}

test "a task that's done twice with no loop in between happens twice, and can be accepted" {
  can_ask_again = each(false, true)
  states = if can_ask_again { "18" } else { "15" }
  tab = open_tab("/")
  open_file(tab, invoice(calls_off: true, can_ask_again))
  expect is_judged(tab, "1 fault", states) and faults(tab) == ["“Pay supplier” happens twice"]
  expect tab.texts(css(".finding small")) == ["5 steps"]

  tab.click("Replay fault 1")
  moves = tab.texts(css(".finding .moves li"))
  expect moves.count(move => move == "Pay supplier Finance") == 2
  expect moves.last() == "Pay supplier Finance"
  expect tab.has_text(css(".finding"), "It's done, and then done again, with no loop in between.")
  wait(5s)
  expect tab.texts(css(".story.danger")) == ["“Pay supplier” has now been done twice."]

  tab.click("Accept fault 1")
  expect is_judged(tab, "Sound, apart from 1 accepted fault", states)
}

test "a task that's on a loop itself still happens twice, if a second counter comes from outside" {
  tab = open_tab("/")
  open_file(tab, invoice_with_retry())
  expect is_judged(tab, "1 fault", "23") and faults(tab) == ["“Pay supplier” happens twice"]
  expect tab.texts(css(".finding small")) == ["5 steps"]
  expect tab.texts(css(".finding p"))
    == ["It's done, and then done again, with no loop in between."]
}

test "a task that's doubled in both ways has the card and the run of two counters that meet" {
  tab = open_tab("/")
  open_map(tab, "New hire")
  expect tab.texts(css(".finding p"))[0]
    == "Two counters reach this task, and each one sets it off."

  tab.click("Replay fault 1")
  moves = tab.texts(css(".moves li"))
  expect moves.size == 8 and moves.count(move => move == "All set (lets one through) HR") == 2
}

test "a task that's done again after the case is sent back is rework" {
  tab = open_tab("/")
  open_map(tab, "Joint review")
  expect is_judged(tab, "Sound", "25")
}

test "a loop that an ending stops is endless, and one that's called off isn't" {
  tab = open_tab("/")
  open_file(tab, overdue())
  expect is_judged(tab, "2 faults", "10")
  expect faults(tab) == ["“Closed” leaves work behind", "“Wait” repeats forever"]

  tab.press_in("Paid? → Closed", "enter")
  tab.click(css(".call-off-menu"))
  tab.click("Everything else")
  expect is_judged(tab, "Sound", "6")
}

test "a loop that nothing can stop is listed in place of one that an ending can" {
  tab = open_tab("/")
  open_file(tab, dispute(can_settle: false))
  expect is_judged(tab, "2 faults", "12")
  expect faults(tab) == ["“Closed” leaves work behind", "“Escalate” repeats forever"]
  expect tab.texts(css(".finding p"))[1] == "Once work is in this loop, it has no way out."

  open_file(tab, dispute(can_settle: true))
  expect is_judged(tab, "2 faults", "13")
  expect faults(tab) == ["“Closed” leaves work behind", "“Wait” repeats forever"]
  expect tab.texts(css(".finding p"))[1]
    .ends_with("stops only when another branch closes the case.")
}

// It takes 38 steps to set the digits up, five for each of 4,095 counts, and two more to jam.
test "a fault is reported even if the run to it has tens of thousands of steps" {
  set_time_limit(120s)
  tab = open_tab("/")
  open_file(tab, odometer(12))
  tab.type("Explore up to", "50,000 states")
  expect faults(tab).last() == "“Far” is a dead end"
  expect tab.texts(css(".finding small")).last() == "20,515 steps"
}

test "a call-off lists the steps that really lose work, and replays a shortest run to that" {
  tab = open_tab("/")
  open_file(tab, refund_calling_off())
  expect tab.texts(css(".call-off p"))
    == ["It's set to call off everything else.", "It really calls off work at:"]
  expect tab.texts(css(".call-off li")) == ["Prepare the refund Finance", "Both done Finance"]

  tab.click("Replay Undamaged? → Explain the refusal")
  wait(5s)
  expect tab.is_visible("5 of 5") and tab.count(css(".call-off .moves li")) == 5
  expect story(tab) == "Undamaged? → No Work waiting at “Prepare the refund” is called off."
  expect arrows_with(tab, refund(), "called-off") == ["Case opened → Prepare the refund"]

  expect not tab.is_visible("Your run")
  tab.click(step("Explain the refusal"))
  expect tab.is_visible("Your run") and tab.count(css(".call-off .moves")) == 0
}

test "call-offs come last, under a heading of their own" {
  tab = open_tab("/")
  expect not tab.is_visible(role(:heading, "Call-offs"))
  open_file(tab, refund_calling_off(["Prepare the refund"]))
  expect tab.texts(css(".details :is(h2, h3)"))
    == ["“Refused” leaves work behind", "Call-offs", "Undamaged? → Explain the refusal"]
  expect tab.is_visible(role(:heading, "Call-offs"))
}

fn sent_back(needs_space: Bool) -> Chart {
  var chart = two_reviews("Write case", needs_space)
  call_off(edit chart, "Terms OK?", "Write case")
  call_off(edit chart, "In budget?", "Refused")
  chart
}

const finance_review: List<Text> = [
  "Check budget Finance",
  "In budget? Finance",
  "Both agree Legal",
]

fn lost_to_legal(tab: BrowserTab) -> List<Text> {
  tab.texts(css(".call-off:not(.call-off ~ *) li"))
}

test "sending a case back is sound if it calls off the other review" {
  tab = open_tab("/")
  open_file(tab, sent_back(needs_space: false))
  expect is_judged(tab, "Sound", "17") and lost_to_legal(tab) == finance_review

  open_file(tab, two_reviews("Write case"))
  expect verdict(tab) == "At least 3 faults" and tab.count(css(".call-off")) == 0
}

test "picks spare the work that has to go on, and are kept by a reload, a copy and a download" {
  set_time_limit(120s)
  tab = open_tab("/")
  open_file(tab, sent_back(needs_space: true))
  expect is_judged(tab, "1 fault", "41") and faults(tab) == ["“Ready” waits forever"]
  expect tab.texts(css(".finding small")) == ["12 steps"]

  tab.press_in("Terms OK? → Write case", "enter")
  toggle_picks(tab, ["Check budget", "In budget?", "Both agree"])
  expect is_judged(tab, "Sound", "31") and lost_to_legal(tab) == finance_review
  toggle_picks(tab, ["Write case"])
  tab.reload()
  pick(tab, "Copy this map")

  other = open_in_another_browser(tab)
  for shown in [tab, other] {
    expect is_judged(shown, "Sound", "31") and lost_to_legal(shown) == finance_review
    expect shown.is_visible(
      "It's set to call off “Check budget”, “In budget?”, “Both agree” and “Write case”."
    )
  }
}

// “All locked” leads to a choice, which may abandon the close.
fn month_end_to_sign() -> Chart {
  var chart = month_end()
  chart.disconnect(1)
  signed = chart.add_step(sketch.step(:choice, "Signed?", 3, 7))
  abandoned = chart.add_step(sketch.step(:end, "Abandoned", 3, 8))
  chart.connect(step_named(chart, "All locked"), signed)
  chart.connect(signed, step_named(chart, "Books closed"))
  chart.connect(signed, abandoned, call_off: CallOff.everything)
  chart
}

test "an arrow is said never to call anything off only once the search has finished" {
  set_time_limit(120s)
  tab = open_tab("/")
  open_file(tab, month_end_to_sign())
  expect verdict(tab) == "Undecided" and not tab.screen().contains("never")
  expect tab.has_text(css(".call-off"), "hit its limit, so there may be more")

  tab.type("Explore up to", "50,000 states")
  expect is_judged(tab, "Sound", "15,632")
    and tab.is_visible("This arrow never calls anything off.")
  expect tab.count(css(".call-off button")) == 0
}

test "a search that hits its limit lists what it found to be called off, and says there may be more" {
  var chart = month_end()
  chart.set_kind(step_named(chart, "Send last invoices"), :choice)
  call_off(edit chart, "Send last invoices", "Match payments", ["Enter last bills", "Books closed"])
  tab = open_tab("/")
  tab.type("Explore up to", "500 states")
  open_file(tab, chart)
  expect tab.texts(css(".call-off li")) == ["Enter last bills Purchasing"]
  expect tab.has_text(css(".call-off"), "The search hit its limit, so there may be more")
}
