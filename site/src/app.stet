import uploads { DropZone }
import extra/panes { Pane, Panes }
import widgets/toasts
import widgets/tooltips
import ./state/commands
import ./state/desk
import ./state/files
import ./views/board { Board }
import ./views/dock { Dock }
import ./views/help { Help }
import ./views/panel { Panel }
import ./views/top_bar { TopBar }

const side_by_side = [
  Pane { label: "Map", least: 400 },
  Pane { label: "Report", size: 380, least: 300 },
]

const stacked = [Pane { label: "Map", least: 200 }, Pane { label: "Report", size: 280, least: 80 }]
const narrow_window = "(max-width: 760px)"

var is_narrow = Window.matches_media(narrow_window)

task follow_window {
  loop {
    await Window.wait_for(["resize"])
    @is_narrow = Window.matches_media(narrow_window)
  }
}

view Page() {
  <div on.keydown={commands.press(event)} on.focusin={desk.end_typing()}>
    <DropZone class="frame" on.files={for file in value { files.open(file) }}>
      <TopBar/>
      <main>
        <Panes
          key={@is_narrow}
          panes={if @is_narrow { stacked } else { side_by_side }}
          is_stacked={@is_narrow}
        >
          view pane(index) {
            if index == 0 { <Bench/> } else { <Panel/> }
          }
        </Panes>
      </main>
    </DropZone>
    if commands.shows_help { <Help on.close={commands.show_help(false)}/> }
    <toasts.ToastList/>
    <tooltips.Tooltips/>
  </div>
}

view Bench() {
  <div class="bench"><Board/><Dock/></div>
}
