// Searches backward through anything that's numbered, such as steps or states. `sources` has, for
// each number, those that lead straight to it.

// How far each number is from the nearest goal, or none if it can't get to one.
pub fn distances_to_any(sources: [List<Size>], goals: [Size]) -> List<Size?> {
  proved require every froms in sources {
    every from in froms { from < sources.size }
  }

  proved require every goal in goals { goal < sources.size }
  claim result.size == sources.size
  claim every goal in goals { result[goal] is not none }
  claim every to in 0..sources.size { is_passed_on(sources, result, to) }
  claim are_real(sources, goals, result)

  var distances = List<Size?>.filled(sources.size, none), found = List<Size>(), done = 0
  for goal in goals {
    if distances[goal] is none { found.push(goal) }
    distances[goal] = 0
  }

  while done < found.size {
    invariant every number, distance in distances { (distance is not none) == found.has(number) }
    invariant every distance in distances {
      if distance is some(far) { far < found.size }
    }

    invariant every at in 0..done { is_passed_on(sources, distances, found[at]) }
    invariant are_real(sources, goals, distances)

    to = found[done]
    distance = distances[to] else panic("it was found")
    for position, from in sources[to] {
      invariant every at in 0..done { is_passed_on(sources, distances, found[at]) }
      invariant are_real(sources, goals, distances) and distances[to] == distance
      invariant every at in 0..position { distances[sources[to][at]] is not none }

      if distances[from] is not none { continue }
      distances[from] = distance + 1
      found.push(from)
    }

    done += 1
  }

  distances
}

// If this number has a distance, so has each that leads to it.
spec fn is_passed_on(sources: [List<Size>], distances: [Size?], to: Size) -> Bool {
  to < sources.size and to < distances.size and every from in sources[to] {
    from < distances.size and (distances[to] is none or distances[from] is not none)
  }
}

// A number that has a distance is a goal, or leads to one that's nearer.
spec fn are_real(sources: [List<Size>], goals: [Size], distances: [Size?]) -> Bool {
  distances.size == sources.size and every from, distance in distances {
    match distance {
      none => true
      some(0) => goals.has(from)
      some(far) => any to, froms in sources { froms.has(from) and distances[to] == far - 1 }
    }
  }
}
