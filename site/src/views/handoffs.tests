import test_tabs { css, open_tab, role }
import ../chart/examples { purchase }
import ../driving { arrows_with, open_topic }

with test_tabs

test "every arrow between lanes is listed, and counted for both departments" {
  tab = open_tab("/")
  open_topic(tab, "Handoffs")
  expect tab.texts(role(:tab))[..2] == ["Faults 1", "Handoffs 8"]
  expect tab.texts(css(".handoff")) == [
    "Requester to Manager Write the request → Review the request",
    "Manager to Requester Approved? → Write the request",
    "Manager to Purchasing Approved? → Place the order",
    "Purchasing to Requester Order placed → Receive the goods",
    "Purchasing to Finance Order placed → Check the invoice",
    "Requester to Finance Receive the goods → Ready to pay",
    "Finance to Purchasing Price right? → Query the supplier",
    "Purchasing to Finance Query the supplier → Ready to pay",
  ]
  expect tab.texts(css("tbody tr"))
    == ["Requester 2 2", "Manager 2 1", "Purchasing 3 2", "Finance 1 3"]
}

test "the map lights up the handoffs, or just the one that's pointed at" {
  tab = open_tab("/")
  open_topic(tab, "Handoffs")
  expect tab.count(css(".lit")) == 8
  tab.hover(css(".handoff", showing: "Check the invoice"))
  expect arrows_with(tab, purchase(), "lit") == ["Order placed → Check the invoice"]
  open_topic(tab, "Faults")
  expect tab.count(css(".lit")) == 0
}
