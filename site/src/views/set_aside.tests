import json
import test_tabs { open_tab, role }
import ../chart/charts { letter }
import ../chart/shelf { Shelf }
import ../driving { open_map, step }

with test_tabs

fn saved_with_letter() -> Text {
  var shelf = Shelf()
  shelf.add(letter())
  json.encode(shelf)
}

// One of the purchase's arrows leads nowhere.
fn damaged() -> Text {
  saved_with_letter().replace(`"from":11,"to":12`, `"from":11,"to":99`)
}

test "the page says so if what was saved can't be read" {
  tab = open_tab("/")
  tab.store(:local, "maps", "nonsense")
  tab.reload()
  expect tab.is_visible("Some saved maps couldn't be read, and have been set aside.")
}

test "one damaged map doesn't take the others with it" {
  tab = open_tab("/")
  tab.store(:unsent, "maps", damaged())
  tab.reload()
  open_map(tab, "Refund")
  tab.reload()
  tab.click("Recover maps")
  expect tab.value("Title") == "Letter" and tab.is_visible(step("Post"))
}

test "wherever maps were set aside, they're offered until they have been downloaded" {
  set_time_limit(120s)
  (name, text) =
    each(("maps", damaged()), ("maps.unread", damaged()), ("maps.unread", saved_with_letter()))
  tab = open_tab("/")
  tab.store(if each(true, false) { :unsent } else { :local }, name, text)
  tab.reload()
  for _ in 0..2 {
    tab.click("Recover maps")
    tab.reload()
  }

  tab.click("Download and dismiss")
  expect tab.downloads().map(file => file.text()) == [text] and not tab.is_visible("Recover maps")
  tab.reload()
  expect not tab.is_visible("Recover maps")
  tab.click("Maps")
  expect tab.texts(role(:menuitemradio))[4..] == ["Month-end close", "Joint review", "Letter"]
}

test "text that holds no map can still be downloaded, when it comes from another tab" {
  tab = open_tab("/")
  tab.store(:unsent, "maps", "nonsense")
  tab.click("Recover maps")
  expect tab.is_visible("There are no more maps that can be read.")
  tab.click("Download and dismiss")
  expect tab.downloads().map(file => file.text()) == ["nonsense"]
    and not tab.is_visible("Recover maps")
}
