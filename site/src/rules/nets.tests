// Small nets for the tests of the rules.
import ./net { Kind, Link, Net }

pub fn net_of(kinds: List<Kind>, links: List<(Size, Size)>) -> Net {
  Net { kinds, links: links.map(((from, to)) => Link { from, to }) }
}

// Step 1 splits into the tasks 2 and 3, which meet at step 4. Then come task 5 and the ending.
pub fn two_branches(split: Kind, meet: Kind) -> Net {
  net_of(
    [:start, split, :task, :task, meet, :task, :end],
    [(0, 1), (1, 2), (1, 3), (2, 4), (3, 4), (4, 5), (5, 6)],
  )
}
