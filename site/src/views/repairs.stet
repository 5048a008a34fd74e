import icons { Icon }
import worker
import ../chart/chart { Chart }
import ../chart/repairs { Suggestions, find_repairs }
import ../rules/report { Report }
import ../state/editor
import ../words/explain { explain_change }

// An answer is kept with its question, and is shown only while that's still the question.
data Answer { chart: Chart, limit: Size, suggestions: Suggestions }

pub view Repairs(chart: Chart, report: Report) {
  var answer: Answer? = none

  fn look(asked: Chart, known: Report) {
    suggestions = await worker.run(() => find_repairs(asked, known)) else find_repairs(asked, known)
    @answer = Answer { chart: asked, limit: known.limit, suggestions }
  }

  <div class="repairs" aria-live="polite">
    if @answer is some(found) and found.chart == chart and found.limit == report.limit {
      <RepairList chart={chart} suggestions={found.suggestions}/>
    } else {
      <button on.click={await look(chart, report)}>
        <Icon name={icons.wrench}/>"Suggest a repair"
      </button>
    }
  </div>
}

view RepairList(chart: Chart, suggestions: Suggestions) {
  for at, repair in suggestions.repairs key at {
    <div class="repair">
      <p>{explain_change(chart, repair.change)}</p>
      <button aria-label="Apply repair {at + 1}" on.click={editor.replace_chart(repair.mended)}>
        "Apply"
      </button>
    </div>
  }
  <p class="muted">
    if not suggestions.repairs.is_empty() {
      "A repair makes the map sound. Only you can tell if it's what you meant."
    } else if suggestions.is_undecided {
      "No repair could be confirmed. A change that was tried may work, but its check hit the limit."
    } else {
      "None of the small changes that were tried makes this map sound."
    }
  </p>
  if suggestions.is_undecided and not suggestions.repairs.is_empty() {
    <p class="muted">"Another change may work, but its check hit the limit."</p>
  }
}
