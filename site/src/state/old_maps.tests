// Maps that earlier builds saved or downloaded have to go on opening.
import json
import test_tabs { css, open_blank_tab, open_tab }
import ../chart/charts { letter }
import ../chart/shelf { Shelf }
import ../driving { is_judged, open_bytes, open_map, step, verdict }

with test_tabs

// A map as the first version of the page wrote it. `more_arrows` go after its two.
fn first_version(title: Str, more_arrows: Str = "") -> Text {
  `{"title":"`
    + title
    + `","lanes":[{"id":0,"name":"Sales"}],"steps":[`
    + `{"kind":"start","name":"Begin","place":{"lane":0,"column":0,"row":0}},`
    + `{"kind":"choice","name":"OK?","place":{"lane":0,"column":0,"row":1}},`
    + `{"kind":"end","name":"Sent","place":{"lane":0,"column":0,"row":2}}],`
    + `"arrows":[{"from":1,"to":2,"label":"Yes"},{"from":0,"to":1,"label":""}`
    + more_arrows
    + `]}`
}

test "a file that the first version downloaded still opens" {
  tab = open_tab("/")
  open_bytes(tab, first_version("Offer"))
  expect tab.value("Title") == "Offer" and verdict(tab) == "Sound"
}

test "a repeated arrow that was saved earlier is merged, and no map is lost" {
  repeated = first_version("Repeated", more_arrows: `,{"from":1,"to":2,"label":"No"}`)
  tab = open_tab("/")
  tab.store(
    :local,
    "maps",
    `{"charts":[` + "{first_version("Offer")},{repeated}" + `],"position":1}`,
  )
  tab.reload()
  expect tab.value("Title") == "Repeated" and tab.count(css(".arrow")) == 2
  expect tab.is_visible("Yes / No")

  open_map(tab, "Offer")
  tab.reload()
  expect tab.value("Title") == "Offer" and tab.is_visible("Yes")
}

test "a map that was saved before there were call-offs still opens" {
  saved = `{"stet_version":2,` + first_version("Offer")[1..]
  tab = open_tab("/")
  tab.store(:unsent, "maps", `{"charts":[` + saved + `],"position":0}`)
  tab.reload()
  expect tab.value("Title") == "Offer" and is_judged(tab, "Sound", "4")
}

test "maps are kept in the area that outlasts a crash, along with those that an older build saved" {
  var older = Shelf()
  older.add(letter())
  tab = open_blank_tab()
  tab.store(:local, "maps", json.encode(older))
  tab.visit("/")
  tab.type("Title", "Memo")
  tab.reload()
  expect tab.value("Title") == "Memo" and tab.is_visible(step("Post"))
  expect (tab.stored(:unsent, "maps") else "").contains("Memo")
  expect tab.stored(:local, "maps") == json.encode(older)
}
