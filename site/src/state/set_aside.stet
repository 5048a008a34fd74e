// Saved maps that this build, or another, couldn't read. They're kept until someone downloads them.
import browser
import json
import page { StorageArea }
import storage
import widgets/toasts
import ../chart/shelf { Shelf, readable_charts }
import ./desk

data Stored { area: StorageArea, name: Text, text: Text }

pub var has_any = not find_all().is_empty()

live other_tabs = storage.watch("maps", on.outside_change: look_again())

// Adds the maps that can be read, unless they're here already.
pub fn recover() {
  found = find_all().flat_map(stored => readable_charts(stored.text))
  if found.all(chart => desk.shelf.has(chart)) {
    toasts.show("There are no more maps that can be read.")
  }

  for chart in found {
    if not desk.shelf.has(chart) { desk.add_chart(chart) }
  }
}

pub fn download_and_remove() {
  for stored in find_all() {
    Files.download(File([stored.text], "Unread maps.json"))
    _ = Storage.set(stored.area, stored.name, none)
  }

  look_again()
}

fn look_again() { @has_any = not find_all().is_empty() }

// A slot leaves what it can't read in place until its next save, and then adds ".unread" to its
// name.
fn find_all() -> List<Stored> {
  var found = List<Stored>()
  for area in [StorageArea.unsent, StorageArea.local] {
    for name in ["maps", "maps.unread"] {
      text = Storage.get(area, name) else continue
      if name != "maps" or json.try_decode<Shelf>(text) is none {
        found.push(Stored { area, name, text })
      }
    }
  }

  found
}
