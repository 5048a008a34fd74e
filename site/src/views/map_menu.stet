import browser
import icons { Icon }
import widgets/menus { Menu, MenuItem, RadioItem, Submenu }
import ../chart/examples
import ../state/desk
import ../state/files
import ../words/names { chart_name }

pub view MapMenu() {
  // A new key replaces the field, so that the same file can be chosen again.
  var files_chosen = 0

  <Menu>
    view label() { "Maps"<Icon name={icons.chevron_down}/> }
    for at, chart in desk.shelf.charts key at {
      <RadioItem checked={at == desk.shelf.position} on.click={desk.open(at)}>
        {chart_name(chart)}
      </RadioItem>
    }
    <hr/>
    <MenuItem on.click={desk.add_chart(examples.blank())}>"New map"</MenuItem>
    <Submenu>
      view label() { "New from an example" }
      for example in examples.all() key example.title {
        <MenuItem on.click={desk.add_chart(example)}>{example.title}</MenuItem>
      }
    </Submenu>
    <MenuItem on.click={await document.element("input#file").click()}>"Open a file…"</MenuItem>
    <hr/>
    <MenuItem on.click={desk.add_chart(desk.chart)}>"Copy this map"</MenuItem>
    <MenuItem on.click={files.download()}>"Download this map"</MenuItem>
    <MenuItem class="danger" on.click={desk.delete_chart()}>"Delete this map"</MenuItem>
  </Menu>
  <input
    key={@files_chosen}
    id="file"
    class="sr-only"
    type="file"
    accept=".json"
    aria-label="Map file"
    tabindex="-1"
    on.change={
      for file in event.files { files.open(file) }
      @files_chosen += 1
    }
  />
}
