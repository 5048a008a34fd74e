import json
import test_tabs { open_tab }
import ../chart/charts { letter }
import ../chart/shelf { Shelf }
import ../driving { open_map, step }

with test_tabs

fn saved_with_letter() -> Text {
  var shelf = Shelf()
  shelf.add(letter())
  json.encode(shelf)
}

// One of the purchase's arrows leads nowhere.
fn damaged() -> Text {
  saved_with_letter().replace(`"from":11,"to":12`, `"from":11,"to":99`)
}

test "one damaged map doesn't take the others with it" {
  tab = open_tab("/")
  tab.store(:unsent, "maps", damaged())
  tab.reload()
  open_map(tab, "Refund")
  tab.reload()
  tab.click("Recover maps")
  expect tab.value("Title") == "Letter" and tab.is_visible(step("Post"))
}
