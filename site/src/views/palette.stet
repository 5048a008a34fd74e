import ../chart/adding { Spot }
import ../rules/net { Kind }
import ../state/editor
import ../words/names { kind_meaning, kind_name }
import ./symbol { Symbol }

// A button to add each kind of step.
pub view Palette() {
  <div class="palette" role="group" aria-label="Add a step">
    <span class="verb muted">{verb_for(editor.spot)}</span>
    for kind in Kind.all {
      <button
        class="ghost"
        aria-label="Add {kind_name(kind).lower_ascii()}"
        data-tip={kind_meaning(kind)}
        disabled={not editor.spot.suits(kind)}
        on.click={editor.add(kind)}
      >
        <Symbol kind={kind}/>
        <span class="word">{kind_name(kind)}</span>
      </button>
    }
  </div>
}

fn verb_for(spot: Spot) -> Str {
  match spot {
    :anywhere => "Add"
    :at(_) => "Add here"
    :after(_) => "Add next"
    :on(_) => "Insert"
  }
}
