import ./charts { arrows_of, places_of }
import ./sketch { sketch, step }

test "branches that meet at an ending get a join, which takes the ending's place" {
  steps = [step(:start, "Begin", 0, 0), step(:task, "Sign", 1, 1), step(:end, "Done", 0, 1)]
  chart = sketch("", ["Sales", "Legal"], steps, ["Begin > Sign > signed: Done", "Begin > Done"])
  mended = find_repairs(chart, check(chart.net(), 100))[0].mended
  expect mended.steps[3].kind == :parallel
  expect arrows_of(mended) == ["Begin > Sign", "Begin > ", "Sign signed> ", " > Done"]
  expect places_of(mended) == ["Sales 0 0", "Legal 0 1", "Sales 0 2", "Sales 0 1"]
}
