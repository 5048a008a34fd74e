import icons { Icon }
import widgets/menus
import ../state/desk
import ./icon_button { IconButton }

pub view TopBar() {
  <header>
    <img src="/icon.svg" alt="" width="28" height="28"/>
    <h1 class="wide-only">"Swimlane Process Checker"</h1>
    <MapMenu/>
    <IconButton
      class="end"
      label="Undo"
      icon={icons.undo_2}
      disabled={not desk.can_undo}
      on.click={desk.undo_change()}
    />
    <IconButton
      label="Redo"
      icon={icons.redo_2}
      disabled={not desk.can_redo}
      on.click={desk.redo_change()}
    />
  </header>
}

view MapMenu() {
  <menus.Menu aria-label="Maps" class="maps">
    view label() {
      <span>{desk.chart.title}</span><Icon name={icons.chevron_down}/>
    }
    for at, chart in desk.shelf.charts key at {
      <menus.RadioItem checked={at == desk.shelf.position} on.click={desk.open(at)}>
        {chart.title}
      </menus.RadioItem>
    }
  </menus.Menu>
}
