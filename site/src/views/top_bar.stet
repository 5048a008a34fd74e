import icons
import ../state/commands
import ../state/desk
import ./icon_button { IconButton }
import ./map_menu { MapMenu }
import ./set_aside { SetAsideNotice }

pub view TopBar() {
  <header>
    <img src="/icon.svg" alt="" width="28" height="28"/>
    <h1 class="wide-only">"Swimlane Process Checker"</h1>
    <MapMenu/>
    <input
      key={desk.shelf.position}
      id="title"
      aria-label="Title"
      placeholder="Name this process"
      maxlength="60"
      autocomplete="off"
      value={desk.chart.title}
      on.input={desk.change(it => it.title = value, field: "title")}
    />
    <IconButton
      class="end"
      label="Undo"
      icon={icons.undo_2}
      disabled={not desk.can_undo}
      on.click={desk.undo_change()}
    />
    <IconButton
      label="Redo"
      icon={icons.redo_2}
      disabled={not desk.can_redo}
      on.click={desk.redo_change()}
    />
    <IconButton
      label="How it works"
      icon={icons.circle_question_mark}
      on.click={commands.show_help(true)}
    />
  </header>
  <SetAsideNotice/>
}
