// Maps that are as large, or whose runs are as long, as the page has to cope with.
import ./chart { Chart, Row, Step }
import ./sketch { sketch, step }

// Twelve branches of eight tasks run at once, and each zigzags across the lanes.
pub fn largest() -> Chart {
  var steps: List<Step> = [
    step(:start, "Begin", 5, 0),
    step(:parallel, "Split", 5, 1),
    step(:parallel, "Join", 5, 18),
    step(:end, "End", 5, 19),
  ]
  var paths: List<Text> = ["Begin > Split", "Join > End"]
  for branch in 0..12 {
    names = List.filled_by(8, at => "Task {branch}.{at}")
    for at, name in names {
      steps.push(step(:task, name, (branch + at * 2) % 12, Row(at * 2 + 2)))
    }

    paths.push("Split > {names.join(" > ")} > Join")
  }

  sketch("Largest", ["A", "B", "C", "D", "E", "F", "G", "H", "I", "J", "K", "L"], steps, paths)
}

// Counts in binary, so each digit doubles the shortest run to the dead end “Far”. A digit is 1
// while a counter lies between its Set and its Clear, and a choice that guesses it wrongly jams.
pub fn odometer(digits: Int) -> Chart {
  var steps: List<Step> = [
    step(:start, "Begin", 0, 0),
    step(:task, "Guess {digits}", 1, 0),
    step(:task, "Far", 2, 0),
  ]
  var paths: List<Text> = [
    "Begin > Guess 0",
    "Guess {digits} > Guess 0",
    "Clear {digits - 1} > Far",
  ]
  for at in 0..digits {
    row = Row(at + 1)
    steps.extend([
      step(:choice, "Guess {at}", 0, row),
      step(:parallel, "First {at}", 1, row),
      step(:parallel, "Set {at}", 2, row),
      step(:parallel, "Clear {at}", 3, row),
      step(:task, "Carry {at}", 4, row),
    ])

    paths.extend([
      "Begin > First {at}",
      "Guess {at} > First {at} > Carry {at} > Guess {at + 1}",
      "Guess {at} > Set {at} > Guess 0",
      "Guess {at} > Clear {at} > Carry {at} > Set {at} > Clear {at}",
    ])
  }

  sketch("Odometer", ["A", "B", "C", "D", "E"], steps, paths)
}
