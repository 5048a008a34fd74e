// The saved maps, and the one that's open.
import storage
import ../chart/chart { Chart }
import ../chart/shelf { Shelf }
import ../drawing/layout { Layout }
import ./replay

live saved = storage.slot("maps", Shelf(), on.outside_change: replay.stop())

pub live shelf: Shelf = @saved.value
pub live chart: Chart = @shelf.current()
pub live layout = Layout(@chart)

pub fn open(position: Size) {
  replay.stop()
  @saved.change(it => it.open(position))
}
