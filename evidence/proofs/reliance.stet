// Lemmas about the searches from each origin.

part of reliance

spec fn is_added(lists: [List<Size>], earlier: [List<Size>], nodes: [Size], origin: Size) -> Bool {
  lists.size == earlier.size and every node in 0..lists.size {
    if nodes.has(node) {
      lists[node] == earlier[node] + [origin]
    } else {
      lists[node] == earlier[node]
    }
  }
}

// Searching back from an origin tells as much as searching toward it.
proof fn same_backward(region: Region, origin: Size) {
  claim every node: Size {
    walk.leads(region.back_links, region.is_blocked, origin, node)
      == walk.leads(region.links, region.is_blocked, node, origin)
  } by {
    walk.mirror_leads_back(region.links, region.back_links, region.is_blocked, node, origin)
  }

  claim every node in 0..region.nodes.size {
    walk.cuts_off(region.back_links, region.is_blocked, node, origin, 0)
      == walk.cuts_off(region.links, region.is_blocked, node, 0, origin)
  }
}
