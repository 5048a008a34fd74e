import icons
import widgets/dialog { Dialog }
import widgets/shortcuts
import ../rules/net { Kind }
import ../state/commands
import ../words/names { kind_meaning, kind_name }
import ./icon_button { IconButton }
import ./symbol { CallOffSymbol, Symbol }

pub view Help(on.close) {
  <Dialog class="help" aria-label="How it works" on.close={on.close()}>
    <header>
      <h2>"How it works"</h2>
      <IconButton label="Close" icon={icons.x} on.click={on.close()}/>
    </header>
    <p>
      "A counter is a piece of work on its way along an arrow, and a state is one arrangement of "
      "the counters. After each change, the checker tries every choice and every order of steps, "
      "until it has seen every state or has hit its limit."
    </p>
    <ul>
      for kind in Kind.all {
        <li><Symbol kind={kind}/><strong>{kind_name(kind)}</strong>{kind_meaning(kind)}</li>
      }
      <li>
        <CallOffSymbol/>
        <strong>"Call-off"</strong>
        "Marks an arrow out of a choice that stops other work when it's taken."
      </li>
    </ul>
    <p>
      "Select an arrow out of a choice, and use “Calls off” under the map to stop everything "
      "else, or steps that you pick. F2 and then Tab gets there by keyboard. The counters that "
      "wait at those steps are removed, and that isn't a fault. The example “Joint review” has "
      "call-offs and branch endings."
    </p>
    <p>
      "If you can live with a task that happens twice, or an ending that leaves work behind, press "
      "“Accept” on that fault. It's then listed after the open ones, and doesn't count against the "
      "map until you press “Reopen”. The acceptance stays with its step, unless that's deleted or "
      "changes kind. Jams, dead ends and endless loops can't be accepted. A suggested repair mends "
      "the accepted faults too."
    </p>
    <p>
      "A loop is endless even if another branch can stop it by closing the case, so accepting that "
      "ending doesn't hide it. But an ending's fault does cover work that's left waiting at a join, "
      "even if that join could never fire."
    </p>
    <p>
      "A start or a task with several arrows out starts them all. Move a step by dragging it "
      "or with the arrow keys, and drag the knob at its side to draw an arrow. Drop a step at a "
      "lane's right edge to widen the lane."
    </p>
    <shortcuts.Sheet class="keys" commands={commands.listed}/>
  </Dialog>
}
