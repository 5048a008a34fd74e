// The arrows that are part of a loop. A task that's done again after one of them is rework.
import ./net { Move, Net }

// Whether the move sends a counter along an arrow that's part of a loop.
pub spec fn goes_round(net: Net, move: Move) -> Bool {
  any arrow, link in net.links {
    net.puts_on(move, arrow) and has_path(net, link.to, link.from)
  }
}

spec fn has_path(net: Net, from: Size, to: Size) -> Bool {
  any count: Size { has_path_of(net, from, to, count) }
}

// Whether this many arrows lead from one step to the other.
spec fn has_path_of(net: Net, from: Size, to: Size, count: Int) -> Bool {
  if count <= 0 { return from == to }

  any link in net.links {
    link.to == to and has_path_of(net, from, link.from, count - 1)
  }
}
