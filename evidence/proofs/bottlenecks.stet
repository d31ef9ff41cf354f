// What holds during a sweep, and why that finds the bottlenecks.

part of bottlenecks

// The marks are on the blocked nodes and the reached ones, which are open and are listed once.
spec fn are_marked(marks: [Bool], is_blocked: [Bool], reached: [Size]) -> Bool {
  marks.size == is_blocked.size
    and walk.has_no_repeats(reached)
    and (every node in reached { walk.is_open(is_blocked, node) })
    and (every node in 0..marks.size { marks[node] == (is_blocked[node] or reached.has(node)) })
}

// Each node but the first has a link from an earlier one.
spec fn is_grown(links: [List<Size>], reached: [Size]) -> Bool {
  every j in 1..reached.size {
    any i in 0..j { walk.is_link(links, reached[i], reached[j]) }
  }
}

spec fn has_just_first(reached: [Size], trail: [Size], count: Int) -> Bool {
  every place in 0..trail.size { reached.has(trail[place]) == (place < count) }
}

spec fn rejoins(links: [List<Size>], reached: [Size], trail: [Size], furthest: Int) -> Bool {
  0 <= furthest < trail.size
    and (furthest == 0
      or any i in 0..reached.size { walk.is_link(links, reached[i], trail[furthest]) })
}

spec fn is_seen(marks: [Bool], places: Set<Size>, furthest: Int, node: Size) -> Bool {
  not walk.is_open(marks, node) or (places.position(node) is some(place) and place <= furthest)
}

// The first `count` nodes point only to marked nodes, and to the trail as far as `furthest`.
spec fn is_expanded(
  links: [List<Size>],
  marks: [Bool],
  reached: [Size],
  count: Int,
  places: Set<Size>,
  furthest: Int,
) -> Bool {
  every i in 0..min(count, reached.size) {
    every to: Size {
      if walk.is_link(links, reached[i], to) { is_seen(marks, places, furthest, to) }
    }
  }
}

proof fn grown_is_reached(links: [List<Size>], is_blocked: [Bool], reached: [Size], at: Int) {
  require is_grown(links, reached), 0 <= at < reached.size
  require every node in reached { walk.is_open(is_blocked, node) }
  claim walk.leads(links, is_blocked, reached[0], reached[at])
  decreases at

  if at == 0 {
    walk.trail_leads(links, is_blocked, walk.Route { nodes: [reached[0]] }, reached[0], reached[0])
  } else {
    prove every i in 0..at {
      if walk.is_link(links, reached[i], reached[at]) {
        walk.leads(links, is_blocked, reached[0], reached[at])
      }
    } by {
      grown_is_reached(links, is_blocked, reached, i)
      walk.one_more_link(links, is_blocked, reached[0], reached[i], reached[at])
    }
  }
}

proof fn furthest_decides(
  links: [List<Size>],
  is_blocked: [Bool],
  marks: [Bool],
  reached: [Size],
  places: Set<Size>,
  trail: [Size],
  place: Int,
  furthest: Int,
) {
  require 0 <= place < trail.size, places.keys() == trail, walk.has_no_repeats(trail)
  require walk.is_trail(links, is_blocked, trail, trail[0], trail[trail.size - 1])
  require are_marked(marks, is_blocked, reached), is_grown(links, reached)
  require has_just_first(reached, trail, place), rejoins(links, reached, trail, furthest)
  require reached.size == 0 or reached[0] == trail[0]
  require is_expanded(links, marks, reached, reached.size, places, furthest)
  claim (furthest <= place)
    == walk.cuts_off(links, is_blocked, trail[place], trail[0], trail[trail.size - 1])

  start = trail[0]
  end = trail[trail.size - 1]
  without = is_blocked.with_item_at(trail[place], true)
  if furthest > place {
    // A detour goes around this node, and the rest of the trail goes on from there.
    walk.trail_leads(links, without, walk.Route { nodes: trail[furthest..] }, trail[furthest], end)
    prove every i in 0..reached.size {
      if walk.is_link(links, reached[i], trail[furthest]) { walk.leads(links, without, start, end) }
    } by {
      grown_is_reached(links, without, reached, i)
      walk.one_more_link(links, without, start, reached[i], trail[furthest])
      walk.trails_join(links, without, start, trail[furthest], end)
    }
  } else if place > 0 and walk.leads(links, without, start, end) {
    // This node is the only way out of those that have been reached, and the end isn't among them.
    walk.expanded_has_all(links, without, reached, start, end)
  }
}

proof fn reached_is_all(
  links: [List<Size>],
  is_blocked: [Bool],
  marks: [Bool],
  reached: [Size],
  places: Set<Size>,
  trail: [Size],
  furthest: Int,
) {
  require trail.size > 0, reached.size > 0, reached[0] == trail[0], places.keys() == trail
  require are_marked(marks, is_blocked, reached), is_grown(links, reached)
  require has_just_first(reached, trail, trail.size)
  require is_expanded(links, marks, reached, reached.size, places, furthest)
  claim every node: Size {
    reached.has(node) == walk.leads(links, is_blocked, trail[0], node)
  }

  prove every i in 0..reached.size { walk.leads(links, is_blocked, trail[0], reached[i]) } by {
    grown_is_reached(links, is_blocked, reached, i)
  }

  prove every node: Size {
    if walk.leads(links, is_blocked, trail[0], node) { reached.has(node) }
  } by {
    walk.expanded_has_all(links, is_blocked, reached, trail[0], node)
  }
}

proof fn only_trail_cuts_off(links: [List<Size>], is_blocked: [Bool], trail: [Size]) {
  require trail.size > 0, walk.is_trail(links, is_blocked, trail, trail[0], trail[trail.size - 1])
  claim every node: Size {
    if walk.cuts_off(links, is_blocked, node, trail[0], trail[trail.size - 1]) { trail.has(node) }
  }
}
