// The part of a graph that lies behind one node, with its nodes numbered afresh.
//
// Explaining a claim takes many searches, and most of them go backward. In a region they can mark
// nodes in a short list, and they never meet the other claims that cite the same sources.

import ./walk

// A node's number in the region is its position in `nodes`, and the other fields use those numbers.
// The open nodes that the start leads to come first, nearest first, so the start is 0. Then come
// the blocked nodes that they point to, which have no links here.
pub type Region {
  pub readonly nodes: Set<Size>,
  pub readonly is_blocked: List<Bool>,
  pub readonly links: List<List<Size>>,
  pub readonly back_links: List<List<Size>>,
}

pub fn Region.behind(links: [List<Size>], is_blocked: [Bool], start: Size) -> Region {
  open = walk.search(links, is_blocked, start).nodes
  var nodes = Set.of(open)
  for from in open {
    for to in links[from] {
      if is_blocked[to] { nodes.add(to) }
    }
  }

  inner_links =
    nodes.keys().map(node => if is_blocked[node] { [] } else { renumbered(links[node], nodes) })
  Region {
    is_blocked: nodes.keys().map(node => is_blocked[node]),
    back_links: mirrored(inner_links),
    links: inner_links,
    nodes,
  }
}

fn renumbered(targets: [Size], nodes: Set<Size>) -> List<Size> {
  targets.map(to => nodes.position(to) else panic("a region has all that its open nodes point to"))
}

fn mirrored(links: [List<Size>]) -> List<List<Size>> {
  var back_links = List.filled(links.size, List<Size>())
  for from, targets in links {
    for to in targets { back_links[to].push(from) }
  }

  back_links
}
