// Ways to read a map back as text, for a test to compare.
import ./chart { Chart }

// Each step's lane, column and row.
pub fn places_of(chart: Chart) -> List<Text> {
  chart.steps.map(it => "{chart.lanes[it.place.lane].name} {it.place.column} {it.place.row}")
}

pub fn arrows_of(chart: Chart) -> List<Text> {
  chart.arrows.map(
    arrow => "{chart.steps[arrow.from].name} {arrow.label}> {chart.steps[arrow.to].name}"
  )
}

// Each arrow that calls something off, with the names of its picks.
pub fn call_offs_of(chart: Chart) -> List<Text> {
  var found = List<Text>()
  for at, arrow in chart.arrows {
    what: Text = match arrow.call_off else continue {
      :everything => "everything"
      :steps(picks) => picks.map(pick => chart.steps[pick].name).join(", ")
    }

    found.push("{arrows_of(chart)[at]}: {what}")
  }

  found
}

// Each acceptance, with the name of its step.
pub fn acceptances_of(chart: Chart) -> List<Text> {
  chart.steps.filter_map(it => "{(try it.accepted).name} at {it.name}")
}
