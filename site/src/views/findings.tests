import test_tabs { css, open_tab }
import ../chart/charts { odometer }
import ../chart/examples { purchase }
import ../driving { faults, open_file, open_map, step, steps_with }

with test_tabs

test "the purchase's join is reported, with the arrow that it waits for" {
  tab = open_tab("/")
  expect faults(tab) == ["“Ready to pay” waits forever"]
  expect tab.has_text(css(".finding"), "none can come from “Query the supplier”.")
  expect tab.bounding_box(css("#map .fault-number"))
    .overlaps(tab.bounding_box(step("Ready to pay")))
}

test "the steps that a jam cuts off are listed, and drawn faintly" {
  tab = open_tab("/")
  expect tab.texts(css("article.idle"))
    == ["2 steps never happen No run gets through “Pay the supplier” or “Paid”."]
  expect steps_with(tab, purchase(), "idle") == ["Ready to pay", "Pay the supplier", "Paid"]
}

test "doubled tasks and early endings are reported, and numbered alike on the map" {
  tab = open_tab("/")
  open_map(tab, "New hire")
  expect faults(tab) == [
    "“Pay the signing bonus” happens twice",
    "“First day” leaves work behind",
    "“Send the welcome pack” happens twice",
  ]
  expect tab.texts(css("#map .fault-number")) == ["1", "3", "2"]
  expect tab.texts(css(".finding small")) == ["8 steps", "8 steps", "10 steps"]

  open_map(tab, "Refund")
  expect faults(tab) == ["“Refused” leaves work behind"]
  expect tab.has_text(css(".finding"), "work still waits at “Prepare the refund”.")
}

// It takes 38 steps to set the digits up, five for each of 4,095 counts, and two more to jam.
test "a fault is reported even if the run to it has tens of thousands of steps" {
  set_time_limit(120s)
  tab = open_tab("/")
  open_file(tab, odometer(12))
  tab.type("Explore up to", "50,000 states")
  expect faults(tab).last() == "“Far” is a dead end"
  expect tab.texts(css(".finding small")).last() == "20,515 steps"
}
