// Breadth-first search over numbered nodes, some of which are blocked.
//
// `links[n]` lists the nodes that n points to. Nothing here is recursive, so a chain can be of any
// length, and each node is visited once, so a circle is no different from any other route.

part proofs/walk

pub spec fn is_open(is_blocked: [Bool], node: Int) -> Bool {
  0 <= node < is_blocked.size and not is_blocked[node]
}

pub spec fn is_link(links: [List<Size>], from: Int, to: Size) -> Bool {
  0 <= from < links.size and links[from].has(to)
}

// A trail goes from one node to another along links, and has no blocked node, even at its ends.
pub spec fn is_trail(
  links: [List<Size>],
  is_blocked: [Bool],
  trail: [Size],
  from: Size,
  to: Size,
) -> Bool {
  trail.size > 0
    and trail[0] == from
    and trail[trail.size - 1] == to
    and (every i in 0..trail.size { is_open(is_blocked, trail[i]) })
    and (every i in 1..trail.size { is_link(links, trail[i - 1], trail[i]) })
}

// A list of nodes that has no limit on its length.
pub spec data Route { nodes: List<Size> }

// There's some trail from one node to the other.
pub spec fn leads(links: [List<Size>], is_blocked: [Bool], from: Size, to: Size) -> Bool {
  opaque
  any route: Route { is_trail(links, is_blocked, route.nodes, from, to) }
}

// There's a trail from one node to the other, but there'd be none if `node` were blocked too.
pub spec fn cuts_off(
  links: [List<Size>],
  is_blocked: [Bool],
  node: Size,
  from: Size,
  to: Size,
) -> Bool {
  node < is_blocked.size
    and leads(links, is_blocked, from, to)
    and not leads(links, is_blocked.with_item_at(node, true), from, to)
}

// Every link points to a node, and both lists have an item for each node.
pub spec fn is_graph(links: [List<Size>], is_blocked: [Bool]) -> Bool {
  links.size == is_blocked.size and every from in 0..links.size {
    every to in links[from] { to < links.size }
  }
}

// Each has the other's links, turned around.
pub spec fn are_mirrored(links: [List<Size>], back_links: [List<Size>]) -> Bool {
  every a: Size {
    every b: Size { is_link(links, a, b) == is_link(back_links, b, a) }
  }
}

// What a search found. `nodes` is nearest first, and `nodes[i]` was reached from
// `nodes[parents[i]]`.
pub type Reach { pub readonly nodes: List<Size>, parents: List<Size> }

// The nodes are a tree of open nodes and real links, which grows from `start`.
pub spec fn Reach.is_tree(self, links: [List<Size>], is_blocked: [Bool], start: Size) -> Bool {
  @parents.size == @nodes.size
    and (@nodes.size == 0 or @nodes[0] == start)
    and (every i in 0..@nodes.size { is_open(is_blocked, @nodes[i]) })
    and (every i in 1..@nodes.size {
      @parents[i] < i and is_link(links, @nodes[@parents[i]], @nodes[i])
    })
}

pub spec fn has_no_repeats(nodes: [Size]) -> Bool {
  every j in 0..nodes.size {
    every i in 0..j { nodes[i] != nodes[j] }
  }
}

// Finds every node that `start` leads to. Its time depends on those nodes and their links, and not
// on the size of the whole graph.
pub fn search(links: [List<Size>], is_blocked: [Bool], start: Size) -> Reach {
  claim every node: Size {
    result.nodes.has(node) == leads(links, is_blocked, start, node)
  }

  claim has_no_repeats(result.nodes)
  claim result.is_tree(links, is_blocked, start)

  if is_blocked[start] { return Reach { nodes: [], parents: [] } }
  var reach = Reach { nodes: [start], parents: [0] }, seen = Set<Size>(), next: Size = 0
  seen.add(start)
  while next < reach.nodes.size {
    invariant next <= reach.nodes.size and reach.nodes.size > 0
    invariant reach.is_tree(links, is_blocked, start) and has_no_repeats(reach.nodes)
    invariant every node: Size { seen.has(node) == reach.nodes.has(node) }
    invariant is_expanded(links, is_blocked, reach.nodes, next)
    decreases is_blocked.size - next

    // No node is listed twice, so even a circle runs out of them.
    proof pigeonhole_in_range(reach.nodes, node => Int(node), 0, is_blocked.size)
    from = reach.nodes[next]
    for done, to in links[from] {
      invariant next < reach.nodes.size and reach.nodes[next] == from
      invariant reach.is_tree(links, is_blocked, start) and has_no_repeats(reach.nodes)
      invariant every node: Size { seen.has(node) == reach.nodes.has(node) }
      invariant is_expanded(links, is_blocked, reach.nodes, next)
      invariant every node in links[from][..done] {
        if is_open(is_blocked, node) { reach.nodes.has(node) }
      }

      if not is_blocked[to] and seen.add(to) {
        reach.nodes.push(to)
        reach.parents.push(next)
      }
    }

    next += 1
  }

  prove every i in 0..reach.nodes.size { leads(links, is_blocked, start, reach.nodes[i]) } by {
    tree_is_reached(links, is_blocked, reach, start, i)
  }

  prove every node: Size {
    if leads(links, is_blocked, start, node) { reach.nodes.has(node) }
  } by {
    expanded_has_all(links, is_blocked, reach.nodes, start, node)
  }

  reach
}

// Returns a shortest trail from the start of the search to `nodes[position]`. `links` and
// `is_blocked` are what was searched.
pub fn Reach.trail_to(
  self,
  position: Size,
  links: ProofOnly<[List<Size>]>,
  is_blocked: ProofOnly<[Bool]>,
) -> List<Size> {
  require position < @nodes.size
  proved require @is_tree(links, is_blocked, @nodes[0])
  claim is_trail(links, is_blocked, result, @nodes[0], @nodes[position])
  claim if has_no_repeats(@nodes) { has_no_repeats(result) }

  var backward: List<Size> = [@nodes[position]], at = position
  while at > 0 {
    invariant backward[0] == @nodes[position] and backward[backward.size - 1] == @nodes[at]
    invariant every i in 0..backward.size { is_open(is_blocked, backward[i]) }
    invariant every i in 1..backward.size { is_link(links, backward[i], backward[i - 1]) }
    invariant if has_no_repeats(@nodes) {
      has_no_repeats(backward) and every i in 0..at { not backward.has(@nodes[i]) }
    }

    decreases at

    at = @parents[at]
    backward.push(@nodes[at])
  }

  backward.reversed()
}

pub fn set_each(edit flags: [Bool], nodes: [Size], value: Bool) {
  proved require every node in nodes { node < flags.size }
  claim every node in 0..flags.size {
    flags[node] == if nodes.has(node) { value } else { (old flags)[node] }
  }

  for node in nodes { flags[node] = value }
}
