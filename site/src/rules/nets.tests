// Nets for the tests of the rules.
import random
import ./net { CallOff, Kind, Link, Net }

const plain_kinds: List<Kind> = [:start, :task, :choice, :parallel, :end]

pub fn net_of(kinds: List<Kind>, links: List<(Size, Size)>) -> Net {
  Net { kinds, links: links.map(((from, to)) => Link { from, to }) }
}

// The start leads to the choice 1 and the task 2. The choice's one arrow leads to that task too.
pub fn calling_off(call_off: CallOff) -> Net {
  Net {
    kinds: [:start, :choice, :task, :end],
    links: [
      Link { from: 0, to: 1 },
      Link { from: 0, to: 2 },
      Link { from: 1, to: 2, call_off },
      Link { from: 2, to: 3 },
    ],
  }
}

// Step 1 splits into the tasks 2 and 3, which meet at step 4. Then come task 5 and the ending.
pub fn two_branches(split: Kind, meet: Kind) -> Net {
  net_of(
    [:start, split, :task, :task, meet, :task, :end],
    [(0, 1), (1, 2), (1, 3), (2, 4), (3, 4), (4, 5), (5, 6)],
  )
}

// Most steps have an arrow from one just before them, and a few more arrows go anywhere.
pub fn random_net(seed: u64) -> Net {
  var dice = random.new(seed), kinds: List<Kind> = [:start], links = List<(Size, Size)>()
  likely: List<Kind> = [:task, :task, :task, :choice, :choice, :parallel, :parallel, :end, :start]
  for _ in 0..dice.below(6) { kinds.push(likely[dice.below(likely.size)]) }
  kinds.push(:end)
  for step in 1..kinds.size {
    links.push((Size(max(0, step - 1 - dice.below(5) / 4)), step))
  }

  for _ in 0..dice.below(4) {
    links.push((Size(dice.below(kinds.size)), Size(dice.below(kinds.size))))
  }

  net_of(kinds, links)
}

// A large map that's wholly random jams at once. So this one is built of sound pieces, each put
// on an arrow of another, and is then given up to two mistakes.
pub fn nested_net(seed: u64, size: Int) -> Net {
  branches: List<(Size, Size)> = [(0, 1), (0, 2), (1, 3), (2, 3)]
  var pieces: List<Net> = [
    net_of([:task], []),
    net_of([:task, :choice], [(0, 1), (1, 0)]),
    net_of([:choice, :task, :task, :choice], branches),
    net_of([:parallel, :task, :task, :parallel], branches),
  ]

  // Mistakes seldom make a trap beside a way that works, so some maps get a piece that does.
  var dice = random.new(seed)
  if dice.below(4) == 0 {
    pieces.push(net_of([:choice, :task, :task, :task], [(0, 1), (1, 2), (2, 1), (0, 3)]))
  }

  var kinds: List<Kind> = [:start, :end], links: List<(Size, Size)> = [(0, 1)]
  while kinds.size < size {
    (piece, first) = (pieces[dice.below(pieces.size)], Size(kinds.size))
    if first + piece.kinds.size > size { continue }
    (from, to) = links.swap_remove(dice.below(links.size))
    kinds.extend(piece.kinds)
    links.extend([(from, first), (Size(kinds.size - 1), to)])
    for link in piece.links { links.push((Size(first + link.from), Size(first + link.to))) }
  }

  for _ in 0..dice.below(3) {
    (step, arrow) = (Size(dice.below(size)), dice.below(links.size))
    match dice.below(5) {
      0 => kinds[step] = plain_kinds[dice.below(plain_kinds.size)]
      1 => links.push((links[arrow].0, step))
      2 => _ = links.swap_remove(arrow)
      else => links[arrow].1 = step
    }
  }

  // The checker tries the arrows in the order that they were drawn.
  dice.shuffle(edit links)
  net_of(kinds, links)
}

// Some endings become branch endings, and there may be a side branch to another. Half of the arrows
// out of choices call something off.
pub fn enriched(plain: Net, seed: u64) -> Net {
  var dice = random.new(seed +% 1), kinds = copy plain.kinds, links = copy plain.links
  if dice.below(2) == 0 {
    links.push(Link { from: Size(dice.below(kinds.size)), to: kinds.size })
    kinds.push(:end)
  }

  for edit kind in kinds {
    if kind == :end and dice.below(3) > 0 { kind = :branch_end }
  }

  for edit link in links {
    if kinds[link.from] != :choice { continue }
    match dice.below(4) {
      0 => link.call_off = :everything
      1 => link.call_off = :steps(List.filled_by(3, _ => Size(dice.below(kinds.size))))
      else => {}
    }
  }

  Net { kinds, links }
}

// One of a series of maps, which are wholly random before the seed `nested_from`, and from then on
// nested, with this many steps.
pub fn mixed_net(seed: Int, nested_from: Int, size: Int, is_enriched: Bool = false) -> Net {
  plain = if seed < nested_from { random_net(u64(seed)) } else { nested_net(u64(seed), size) }
  if is_enriched { enriched(plain, u64(seed)) } else { plain }
}

// Two branches start together. Each step leads on or back, and choices often call work off, so one
// branch may come to a step just as the other is taken away.
pub fn racing_net(seed: u64) -> Net {
  var dice = random.new(seed), kinds: List<Kind> = [:start]
  for _ in 0..3 + dice.below(4) {
    kinds.push(if dice.below(2) == 0 { :task } else { :choice })
  }

  kinds.extend([:branch_end, if dice.below(2) == 0 { Kind.end } else { Kind.branch_end }])

  var links: List<Link> = [Link { from: 0, to: 1 }, Link { from: 0, to: 2 }]
  for from in 1..kinds.size - 2 {
    is_choice = kinds[from] == :choice
    for _ in 0..1 + Int(is_choice) {
      to = if dice.below(4) == 0 {
        1 + dice.below(from + 1)
      } else {
        from + 1 + dice.below(kinds.size - from - 1)
      }

      call_off: CallOff? = if is_choice and dice.below(2) == 0 { CallOff.everything } else { none }
      if to != from { links.push(Link { from, to: Size(to), call_off }) }
    }
  }

  Net { kinds, links }
}

// The start also leads to a choice between two endings, whose arrows may call off some of the work.
pub fn with_deadline(net: Net, seed: u64) -> Net {
  var dice = random.new(seed +% 2), links = copy net.links
  choice = net.kinds.size
  links.push(Link { from: 0, to: choice })
  for to in choice + 1..=choice + 2 {
    call_off: CallOff? = match dice.below(3) {
      0 => none
      1 => CallOff.everything
      else => CallOff.steps([Size(dice.below(choice))])
    }

    links.push(Link { from: choice, to: Size(to), call_off })
  }

  Net { kinds: net.kinds + [Kind.choice, Kind.end, Kind.end], links }
}
