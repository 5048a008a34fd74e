// Searches backward through anything that's numbered, such as steps or states. `sources` has, for
// each number, those that lead straight to it.

// How far each number is from the nearest goal, or none if it can't get to one.
pub fn distances_to_any(sources: [List<Size>], goals: [Size]) -> List<Size?> {
  proved require are_in_range(sources, goals)
  claim result.size == sources.size
  claim every goal in goals { result[goal] is not none }
  claim every to in 0..sources.size { is_passed_on(sources, result, to) }
  claim are_real(sources, goals, result)

  var distances = List<Size?>.filled(sources.size, none)
  _ = search_back(sources, goals, edit distances)
  distances
}

// The search itself, which passes over the numbers that have a distance already. So it can be run
// again from other goals, and then costs only as much as it finds. Returns the numbers that it gave
// a distance, nearest first.
pub fn search_back(
  sources: [List<Size>],
  goals: [Size],
  edit distances: List<Size?>,
) -> List<Size> {
  proved require are_in_range(sources, goals) and distances.size == sources.size
  proved require every goal in goals { distances[goal] is none }
  claim distances.size == sources.size and are_new(old distances, distances, result)
  claim every goal in goals { result.has(goal) }
  claim every to in result { is_passed_on(sources, distances, to) }
  claim lead_to_goals(sources, goals, distances, result)

  var found = List<Size>(), done = 0
  for goal in goals {
    invariant are_new(old distances, distances, found)
    invariant every number in found { goals.has(number) and distances[number] == 0 }

    if distances[goal] is none { found.push(goal) }
    distances[goal] = 0
  }

  while done < found.size {
    invariant are_new(old distances, distances, found)
    invariant every number in found {
      if distances[number] is some(far) { far < found.size }
    }

    invariant every at in 0..done { is_passed_on(sources, distances, found[at]) }
    invariant lead_to_goals(sources, goals, distances, found)

    to = found[done]
    distance = distances[to] else panic("it was found")
    for position, from in sources[to] {
      invariant every at in 0..done { is_passed_on(sources, distances, found[at]) }
      invariant lead_to_goals(sources, goals, distances, found) and distances[to] == distance
      invariant every at in 0..position { distances[sources[to][at]] is not none }

      if distances[from] is not none { continue }
      distances[from] = distance + 1
      found.push(from)
    }

    done += 1
  }

  found
}

spec fn are_in_range(sources: [List<Size>], goals: [Size]) -> Bool {
  (every goal in goals { goal < sources.size }) and every froms in sources {
    every from in froms { from < sources.size }
  }
}

// Just these numbers have gained a distance, and no other has changed.
spec fn are_new(before: [Size?], distances: [Size?], found: [Size]) -> Bool {
  distances.size == before.size
    and (every number in found { number < distances.size })
    and every number, distance in distances {
      if found.has(number) {
        before[number] is none and distance is not none
      } else {
        distance == before[number]
      }
    }
}

// If this number has a distance, so has each that leads to it.
spec fn is_passed_on(sources: [List<Size>], distances: [Size?], to: Size) -> Bool {
  to < sources.size and to < distances.size and every from in sources[to] {
    from < distances.size and (distances[to] is none or distances[from] is not none)
  }
}

// A number that has a distance is a goal, or leads to one that's nearer.
spec fn are_real(sources: [List<Size>], goals: [Size], distances: [Size?]) -> Bool {
  distances.size == sources.size and every from, distance in distances {
    match distance {
      none => true
      some(0) => goals.has(from)
      some(far) => any to, froms in sources { froms.has(from) and distances[to] == far - 1 }
    }
  }
}

// The same goes for the numbers that one search found, among themselves.
spec fn lead_to_goals(
  sources: [List<Size>],
  goals: [Size],
  distances: [Size?],
  found: [Size],
) -> Bool {
  distances.size == sources.size and every from in found {
    from < distances.size and match distances[from] {
      none => false
      some(0) => goals.has(from)
      some(far) => any to in found {
        to < sources.size and sources[to].has(from) and distances[to] == far - 1
      }
    }
  }
}
