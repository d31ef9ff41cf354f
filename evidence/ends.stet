// Finds where trails end. An end is a group of nodes that all lead to each other, and point to
// nothing outside the group: either a closed circle, or one node with no links.

import ./walk

// Returns one node of each end, in the time of two searches.
//
// After one pass, every node leads to a node that was kept, so each end has one. A kept node that's
// in no end leads to one that was kept after it, so a pass in the other order drops it.
pub fn one_of_each(back_links: [List<Size>]) -> List<Size> {
  nodes = List.filled_by(back_links.size, node => Size(node))
  thinned(back_links, thinned(back_links, nodes).reversed())
}

// Leaves out each node that leads to an earlier one.
fn thinned(back_links: [List<Size>], nodes: [Size]) -> List<Size> {
  var kept = List<Size>(), leads_to_kept = List.filled(back_links.size, false)
  for node in nodes {
    if leads_to_kept[node] { continue }
    for found in walk.search(back_links, leads_to_kept, node).nodes { leads_to_kept[found] = true }
    kept.push(node)
  }

  kept
}
