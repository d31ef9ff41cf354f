// Finds the nodes that every trail between two nodes goes through, in the time of one search.
//
// They're all on any one such trail. So this walks along one, and from each of its nodes visits all
// that can be reached without touching the trail again. A node is a bottleneck unless something
// that was visited before it rejoins the trail beyond it.

part proofs/bottlenecks

import ./walk

// `reached` has every node that the trail's start leads to. `bottlenecks` has those that the start
// can't reach the trail's end without, including those two.
pub data Sweep { reached: List<Size>, bottlenecks: List<Size> }

// `is_blocked` is used for marks, and then put back as it was, since a copy would cost as much for
// a short search as for a long one.
pub fn sweep(links: [List<Size>], edit is_blocked: [Bool], trail: [Size]) -> Sweep {
  proved require walk.is_graph(links, is_blocked) and trail.size > 0 and walk.has_no_repeats(trail)
  proved require walk.is_trail(links, is_blocked, trail, trail[0], trail[trail.size - 1])
  claim terminates
  claim never panics
  claim is_blocked == old is_blocked
  claim walk.has_no_repeats(result.reached) and walk.has_no_repeats(result.bottlenecks)
  claim every node: Size {
    result.reached.has(node) == walk.leads(links, old is_blocked, trail[0], node)
  }

  claim every node in result.bottlenecks { trail.has(node) }
  claim every node: Size {
    result.bottlenecks.has(node)
      == walk.cuts_off(links, old is_blocked, node, trail[0], trail[trail.size - 1])
  }

  places = Set.of(trail)
  prove places.keys() == trail
  var reached = List<Size>(), bottlenecks = List<Size>(), next: Size = 0, furthest = 0
  for place, node in trail {
    invariant next == reached.size and are_marked(is_blocked, old is_blocked, reached)
    invariant is_grown(links, reached) and has_just_first(reached, trail, place)
    invariant if place == 0 {
      reached.size == 0
    } else {
      reached.size > 0 and reached[0] == trail[0]
    }

    invariant is_expanded(links, is_blocked, reached, next, places, furthest)
    invariant bottlenecks == trail[..place].filter(
      each => walk.cuts_off(links, old is_blocked, each, trail[0], trail[trail.size - 1])
    )

    proof furthest_decides(
      links,
      old is_blocked,
      is_blocked,
      reached,
      places,
      trail,
      place,
      furthest,
    )
    if furthest <= place { bottlenecks.push(node) }
    is_blocked[node] = true
    reached.push(node)
    while next < reached.size {
      invariant next <= reached.size and reached.size > 0
      invariant are_marked(is_blocked, old is_blocked, reached)
      invariant is_grown(links, reached) and has_just_first(reached, trail, place + 1)
      invariant reached[0] == trail[0] and rejoins(links, reached, trail, furthest)
      invariant is_expanded(links, is_blocked, reached, next, places, furthest)
      decreases is_blocked.size - next

      proof pigeonhole_in_range(reached, each => Int(each), 0, is_blocked.size)
      from = reached[next]
      for done, to in links[from] {
        invariant next < reached.size and reached[next] == from
        invariant are_marked(is_blocked, old is_blocked, reached)
        invariant is_grown(links, reached) and has_just_first(reached, trail, place + 1)
        invariant reached[0] == trail[0] and rejoins(links, reached, trail, furthest)
        invariant is_expanded(links, is_blocked, reached, next, places, furthest)
        invariant every each in links[from][..done] { is_seen(is_blocked, places, furthest, each) }

        if is_blocked[to] { continue }
        if places.position(to) is some(ahead) {
          furthest = max(furthest, ahead)
        } else {
          is_blocked[to] = true
          reached.push(to)
        }
      }

      next += 1
    }
  }

  proof reached_is_all(links, old is_blocked, is_blocked, reached, places, trail, furthest)
  proof only_trail_cuts_off(links, old is_blocked, trail)
  walk.set_each(edit is_blocked, reached, false)
  Sweep { reached, bottlenecks }
}
