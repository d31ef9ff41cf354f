// Lemmas that carry trails between a region and the whole graph.

part of region

// `nodes` begins with the open nodes, and the rest are blocked ones that they point to.
spec fn adds_blocked(
  nodes: Set<Size>,
  open: [Size],
  links: [List<Size>],
  is_blocked: [Bool],
) -> Bool {
  nodes.size > 0
    and open.size > 0
    and nodes.key_at(0) == open[0]
    and (every node in open { nodes.has(node) })
    and (every node: Size {
      if nodes.has(node) {
        node < is_blocked.size
          and if is_blocked[node] {
            any from in open { walk.is_link(links, from, node) }
          } else {
            open.has(node)
          }
      }
    })
}

spec fn has_targets(nodes: Set<Size>, links: [List<Size>], sources: [Size]) -> Bool {
  every from in sources {
    every to: Size {
      if walk.is_link(links, from, to) { nodes.has(to) }
    }
  }
}

// `inner` and `outer` block the same nodes of the region, and each node that's open has its links.
spec fn Region.is_copy(self, links: [List<Size>], inner: [Bool], outer: [Bool]) -> Bool {
  inner.size == @nodes.size and every node in 0..@nodes.size {
    walk.is_open(inner, node) == walk.is_open(outer, @nodes.key_at(node))
      and if walk.is_open(inner, node) {
        @nodes.key_at(node) < links.size
          and is_renumbered(@links[node], links[@nodes.key_at(node)], @nodes)
      }
  }
}

proof fn trail_is_real(
  region: Region,
  links: [List<Size>],
  inner: [Bool],
  outer: [Bool],
  from: Size,
  to: Size,
) {
  require region.is_copy(links, inner, outer), from < region.nodes.size, to < region.nodes.size
  require walk.leads(region.links, inner, from, to)
  claim walk.leads(links, outer, region.nodes.key_at(from), region.nodes.key_at(to))

  prove every route: walk.Route {
    if walk.is_trail(region.links, inner, route.nodes, from, to) {
      walk.leads(links, outer, region.nodes.key_at(from), region.nodes.key_at(to))
    }
  } by {
    nodes = route.nodes.map(node => region.nodes.keys().get(node) else 0)
    prove every i in 0..nodes.size { walk.is_open(outer, nodes[i]) }
    prove every i in 1..nodes.size { walk.is_link(links, nodes[i - 1], nodes[i]) } by {
      if region.links[route.nodes[i - 1]].find(route.nodes[i]) is some(at) {
        prove links[nodes[i - 1]][at] == nodes[i]
      }
    }

    walk.trail_leads(
      links,
      outer,
      walk.Route { nodes },
      region.nodes.key_at(from),
      region.nodes.key_at(to),
    )
  }
}

proof fn trail_is_copied(
  region: Region,
  links: [List<Size>],
  inner: [Bool],
  outer: [Bool],
  from: Size,
  route: walk.Route,
  at: Int,
) {
  require region.is_copy(links, inner, outer), from < region.nodes.size, 0 <= at < route.nodes.size
  require walk.is_trail(
    links,
    outer,
    route.nodes,
    region.nodes.key_at(from),
    route.nodes[route.nodes.size - 1],
  )
  claim region.nodes.position(route.nodes[at]) is some(to)
    and walk.leads(region.links, inner, from, to)
  decreases at

  if at == 0 {
    walk.trail_leads(region.links, inner, walk.Route { nodes: [from] }, from, from)
  } else {
    trail_is_copied(region, links, inner, outer, from, route, at - 1)
    if region.nodes.position(route.nodes[at - 1]) is some(via)
        and region.nodes.position(route.nodes[at]) is some(to) {
      walk.one_more_link(region.links, inner, from, via, to)
    }
  }
}

proof fn copy_has_same_trails(
  region: Region,
  links: [List<Size>],
  inner: [Bool],
  outer: [Bool],
  from: Size,
  target: Size,
) {
  require region.is_copy(links, inner, outer), from < region.nodes.size
  claim walk.leads(links, outer, region.nodes.key_at(from), target)
    == (region.nodes.position(target) is some(to) and walk.leads(region.links, inner, from, to))

  prove every route: walk.Route {
    if walk.is_trail(links, outer, route.nodes, region.nodes.key_at(from), target) {
      region.nodes.position(target) is some(to) and walk.leads(region.links, inner, from, to)
    }
  } by {
    trail_is_copied(region, links, inner, outer, from, route, route.nodes.size - 1)
  }

  if region.nodes.position(target) is some(to) and walk.leads(region.links, inner, from, to) {
    trail_is_real(region, links, inner, outer, from, to)
  }
}

// A node leads to the same nodes in the region as in the whole graph.
pub proof fn same_trails(
  region: Region,
  links: [List<Size>],
  is_blocked: [Bool],
  from: Size,
  target: Size,
) {
  require region.is_behind(links, is_blocked, region.nodes.key_at(0)), from < region.nodes.size
  claim walk.leads(links, is_blocked, region.nodes.key_at(from), target)
    == (region.nodes.position(target) is some(to)
      and walk.leads(region.links, region.is_blocked, from, to))

  copy_has_same_trails(region, links, region.is_blocked, is_blocked, from, target)
}

// Blocking a node cuts the start off from the same nodes in the region as in the whole graph.
pub proof fn same_cuts(
  region: Region,
  links: [List<Size>],
  is_blocked: [Bool],
  node: Size,
  target: Size,
) {
  require region.is_behind(links, is_blocked, region.nodes.key_at(0)), node < is_blocked.size
  claim walk.cuts_off(links, is_blocked, node, region.nodes.key_at(0), target)
    == (region.nodes.position(node) is some(cut)
      and region.nodes.position(target) is some(to)
      and walk.cuts_off(region.links, region.is_blocked, cut, 0, to))

  same_trails(region, links, is_blocked, 0, target)
  outer = is_blocked.with_item_at(node, true)
  if region.nodes.position(node) is some(cut) {
    copy_has_same_trails(region, links, region.is_blocked.with_item_at(cut, true), outer, 0, target)
  } else {
    copy_has_same_trails(region, links, region.is_blocked, outer, 0, target)
  }
}
