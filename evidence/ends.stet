// Finds where trails end. An end is a group of nodes that all lead to each other, and point to
// nothing outside the group: either a closed circle, or one node with no links.

part proofs/ends

import ./walk

pub spec fn unblocked(links: [List<Size>]) -> [Bool] { links.map(_ => false) }

// There's a trail of links from one node to the other. This module is given only the back links,
// where that same trail runs the other way, so `walk.leads` is asked about the ends turned around.
pub spec fn leads(back_links: [List<Size>], from: Size, to: Size) -> Bool {
  walk.leads(back_links, unblocked(back_links), to, from)
}

pub spec fn leads_to_any(back_links: [List<Size>], from: Size, nodes: [Size]) -> Bool {
  any to in nodes { leads(back_links, from, to) }
}

// Whatever the node leads to leads back to it.
pub spec fn is_in_end(back_links: [List<Size>], node: Size) -> Bool {
  every other: Size {
    if leads(back_links, node, other) { leads(back_links, other, node) }
  }
}

// Returns one node of each end, in the time of two searches.
//
// After one pass, every node leads to a node that was kept, so each end has one. A kept node that's
// in no end leads to one that was kept after it, so a pass in the other order drops it.
pub fn one_of_each(back_links: [List<Size>]) -> List<Size> {
  proved require walk.is_graph(back_links, unblocked(back_links))
  claim every end in result { end < back_links.size and is_in_end(back_links, end) }
  claim every node in 0..back_links.size { leads_to_any(back_links, node, result) }

  nodes = List.filled_by(back_links.size, node => Size(node))
  first = thinned(back_links, nodes)
  second = thinned(back_links, first.reversed())
  proof two_passes_suffice(back_links, first, second)
  second
}

// Leaves out each node that leads to an earlier one.
fn thinned(back_links: [List<Size>], nodes: [Size]) -> List<Size> {
  proved require walk.is_graph(back_links, unblocked(back_links))
  proved require every node in nodes { node < back_links.size }
  claim none_leads_back(back_links, result) and every node in result { nodes.has(node) }
  claim if none_leads_ahead(back_links, nodes) { none_leads_ahead(back_links, result) }
  claim every node in nodes { leads_to_any(back_links, node, result) }

  var kept = List<Size>(), leads_to_kept = List.filled(back_links.size, false)
  for done, node in nodes {
    invariant are_marked(back_links, leads_to_kept, kept) and none_leads_back(back_links, kept)
    invariant every each in kept { nodes[..done].has(each) }
    invariant if none_leads_ahead(back_links, nodes) { none_leads_ahead(back_links, kept) }
    invariant every each in nodes[..done] { leads_to_kept[each] }

    if leads_to_kept[node] { continue }
    spec earlier = leads_to_kept
    found = walk.search(back_links, leads_to_kept, node).nodes
    walk.set_each(edit leads_to_kept, found, true)
    proof walk.first_link(back_links, earlier, node, node)
    proof marks_grow(back_links, earlier, leads_to_kept, kept, node)
    kept.push(node)
  }

  kept
}
