import ../rules/nets { nested_net }
import ../rules/space { Limit }
import ./charts { arrows_of, chart_of, places_of }
import ./sketch { sketch, step }

test "branches that meet at an ending get a join, which takes the ending's place" {
  steps = [step(:start, "Begin", 0, 0), step(:task, "Sign", 1, 1), step(:end, "Done", 0, 1)]
  chart = sketch("", ["Sales", "Legal"], steps, ["Begin > Sign > signed: Done", "Begin > Done"])
  mended = find_repairs(chart, check(chart.net(), 100)).repairs[0].mended
  expect mended.steps[3].kind == :parallel
  expect arrows_of(mended) == ["Begin > Sign", "Begin > ", "Sign signed> ", " > Done"]
  expect places_of(mended) == ["Sales 0 0", "Legal 0 1", "Sales 0 2", "Sales 0 1"]
}

test "a lower limit never hides a repair without saying so" {
  chart = chart_of(nested_net(u64(each(0..100)), 10))
  whole = check(chart.net(), 100)
  fault = whole.findings.first()?.fault else return
  known = find_repairs(chart, whole).repairs
  for limit in 1..30 {
    report = check(chart.net(), Limit(limit))

    // The changes that are tried depend on the first fault.
    if report.findings.first()?.fault != fault { continue }
    found = find_repairs(chart, report)
    expect found.is_undecided or found.repairs == known
  }
}
