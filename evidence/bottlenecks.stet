// Finds the nodes that every trail between two nodes goes through, in the time of one search.
//
// They're all on any one such trail. So this walks along one, and from each of its nodes visits all
// that can be reached without touching the trail again. A node is a bottleneck unless something
// that was visited before it rejoins the trail beyond it.

import ./walk

// `reached` has every node that the trail's start leads to. `bottlenecks` has those that the start
// can't reach the trail's end without, including those two.
pub data Sweep { reached: List<Size>, bottlenecks: List<Size> }

// No node may be on `trail` twice. `is_blocked` is used for marks, and then put back as it was,
// since a copy would cost as much for a short search as for a long one.
pub fn sweep(links: [List<Size>], edit is_blocked: [Bool], trail: [Size]) -> Sweep {
  places = Set.of(trail)
  var reached = List<Size>(), bottlenecks = List<Size>(), next: Size = 0, furthest = 0
  for place, node in trail {
    if furthest <= place { bottlenecks.push(node) }
    is_blocked[node] = true
    reached.push(node)
    while next < reached.size {
      from = reached[next]
      for to in links[from] {
        if is_blocked[to] { continue }
        if places.position(to) is some(ahead) {
          furthest = max(furthest, ahead)
        } else {
          is_blocked[to] = true
          reached.push(to)
        }
      }

      next += 1
    }
  }

  for node in reached { is_blocked[node] = false }
  Sweep { reached, bottlenecks }
}
