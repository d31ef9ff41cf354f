// Why two passes leave one node of each end.

part of ends

// Just the nodes that lead to one of `kept` are marked.
spec fn are_marked(back_links: [List<Size>], marks: [Bool], kept: [Size]) -> Bool {
  marks.size == back_links.size
    and every node in 0..marks.size { marks[node] == leads_to_any(back_links, node, kept) }
}

spec fn none_leads_back(back_links: [List<Size>], nodes: [Size]) -> Bool {
  every j in 0..nodes.size {
    every i in 0..j { not leads(back_links, nodes[j], nodes[i]) }
  }
}

spec fn none_leads_ahead(back_links: [List<Size>], nodes: [Size]) -> Bool {
  every j in 0..nodes.size {
    every i in 0..j { not leads(back_links, nodes[i], nodes[j]) }
  }
}

// A search loses nothing by stopping at the marks, since all that's beyond them is marked too.
proof fn marks_grow(
  back_links: [List<Size>],
  earlier: [Bool],
  marks: [Bool],
  kept: [Size],
  node: Size,
) {
  require are_marked(back_links, earlier, kept), marks.size == earlier.size
  require every each in 0..marks.size {
    marks[each] == (earlier[each] or walk.leads(back_links, earlier, node, each))
  }

  claim are_marked(back_links, marks, kept + [node])

  open = unblocked(back_links)
  prove every each in 0..marks.size {
    marks[each] == (earlier[each] or leads(back_links, each, node))
  } by {
    prove every route: walk.Route {
      if walk.is_trail(back_links, open, route.nodes, node, each) { marks[each] }
    } by {
      if route.nodes.find_where(via => not walk.is_open(earlier, via)) is some(at) {
        via = route.nodes[at]
        walk.trail_leads(back_links, open, walk.Route { nodes: route.nodes[at..] }, via, each)
        leads_on(back_links, each, via, kept)
      }
    }
  }
}

proof fn leads_on(back_links: [List<Size>], from: Size, via: Size, nodes: [Size]) {
  require leads(back_links, from, via), leads_to_any(back_links, via, nodes)
  claim leads_to_any(back_links, from, nodes)

  prove every to in nodes {
    if leads(back_links, via, to) { leads(back_links, from, to) }
  } by {
    walk.trails_join(back_links, unblocked(back_links), to, via, from)
  }
}

proof fn two_passes_suffice(back_links: [List<Size>], first: [Size], second: [Size]) {
  require every node in 0..back_links.size { leads_to_any(back_links, node, first) }
  require every node in first { leads_to_any(back_links, node, second) }
  require none_leads_ahead(back_links, second), none_leads_back(back_links, second)
  claim every node in 0..back_links.size { leads_to_any(back_links, node, second) }
  claim every end in second { is_in_end(back_links, end) }

  // Every node still leads to one that's kept, and no kept node leads to another.
  prove every node in 0..back_links.size { leads_to_any(back_links, node, second) }
  prove every end in second {
    every other in second {
      if leads(back_links, end, other) { end == other }
    }
  }

  prove every end in second {
    every node: Size {
      if leads(back_links, end, node) { leads(back_links, node, end) }
    }
  } by {
    prove every other in second {
      if leads(back_links, node, other) { other == end }
    } by {
      walk.trails_join(back_links, unblocked(back_links), other, node, end)
    }
  }
}

// If blocked nodes have no links, then blocking them cuts no trail to an open node.
proof fn same_forward(
  links: [List<Size>],
  back_links: [List<Size>],
  is_blocked: [Bool],
  from: Size,
  to: Size,
) {
  require walk.are_mirrored(links, back_links), is_blocked.size == back_links.size
  require every node in 0..links.size { walk.is_open(is_blocked, node) or links[node].is_empty() }
  claim walk.leads(links, is_blocked, from, to)
    == (leads(back_links, from, to) and walk.is_open(is_blocked, to))

  open = unblocked(back_links)
  walk.mirror_leads_back(links, back_links, open, from, to)
}

// What an open node of an end leads to is a group that all lead to each other, and point nowhere
// else.
pub proof fn end_is_closed(
  links: [List<Size>],
  back_links: [List<Size>],
  is_blocked: [Bool],
  end: Size,
  group: [Size],
) {
  require walk.are_mirrored(links, back_links), is_blocked.size == back_links.size
  require every node in 0..links.size { walk.is_open(is_blocked, node) or links[node].is_empty() }
  require is_in_end(back_links, end), walk.is_open(is_blocked, end)
  require every node: Size { group.has(node) == walk.leads(links, is_blocked, end, node) }
  claim every from in group {
    every to in group { walk.leads(links, is_blocked, from, to) }
  } by {
    same_forward(links, back_links, is_blocked, end, from)
    walk.trails_join(links, is_blocked, from, end, to)
  }

  claim every from in group {
    every to: Size {
      if walk.is_link(links, from, to) { group.has(to) }
    }
  } by {
    same_forward(links, back_links, is_blocked, end, from)
    walk.one_link_before(back_links, unblocked(back_links), to, from, end)
    same_forward(links, back_links, is_blocked, to, end)
    walk.one_more_link(links, is_blocked, end, from, to)
  }
}
