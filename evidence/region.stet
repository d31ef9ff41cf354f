// The part of a graph that lies behind one node, with its nodes numbered afresh.
//
// Explaining a claim takes many searches, and most of them go backward. In a region they can mark
// nodes in a short list, and they never meet the other claims that cite the same sources.

part proofs/region

import ./walk

// A node's number in the region is its position in `nodes`, and the other fields use those numbers.
// The open nodes that the start leads to come first, nearest first, so the start is 0. Then come
// the blocked nodes that they point to, which have no links here.
pub type Region {
  pub readonly nodes: Set<Size>,
  pub readonly is_blocked: List<Bool>,
  pub readonly links: List<List<Size>>,
  pub readonly back_links: List<List<Size>>,
}
  claim @links.size == @nodes.size and walk.is_open(@is_blocked, 0)
  claim walk.is_graph(@links, @is_blocked) and walk.is_graph(@back_links, @is_blocked)
  claim walk.are_mirrored(@links, @back_links)

// The region is a true copy of what lies behind `start` in this graph.
pub spec fn Region.is_behind(self, links: [List<Size>], is_blocked: [Bool], start: Size) -> Bool {
  @nodes.key_at(0) == start and every node in 0..@nodes.size {
    outer = @nodes.key_at(node)
    outer < links.size
      and outer < is_blocked.size
      and @is_blocked[node] == is_blocked[outer]
      and if @is_blocked[node] {
        @links[node].is_empty() and any from: Size {
          walk.leads(links, is_blocked, start, from) and walk.is_link(links, from, outer)
        }
      } else {
        walk.leads(links, is_blocked, start, outer)
          and is_renumbered(@links[node], links[outer], @nodes)
      }
  }
}

pub spec fn is_renumbered(inner: [Size], outer: [Size], nodes: Set<Size>) -> Bool {
  inner.size == outer.size and every i in 0..inner.size { nodes.position(outer[i]) == inner[i] }
}

pub fn Region.behind(links: [List<Size>], is_blocked: [Bool], start: Size) -> Region {
  proved require walk.is_graph(links, is_blocked) and walk.is_open(is_blocked, start)
  claim terminates
  claim never panics
  claim result.is_behind(links, is_blocked, start)

  open = walk.search(links, is_blocked, start).nodes
  var nodes = Set.of(open)
  prove nodes.keys() == open
  for done, from in open {
    invariant adds_blocked(nodes, open, links, is_blocked)
      and has_targets(nodes, links, open[..done])

    for seen, to in links[from] {
      invariant adds_blocked(nodes, open, links, is_blocked)
        and has_targets(nodes, links, open[..done])
      invariant every each in links[from][..seen] { nodes.has(each) }

      prove if not is_blocked[to] { open.has(to) } by {
        walk.one_more_link(links, is_blocked, start, from, to)
      }

      if is_blocked[to] { nodes.add(to) }
    }
  }

  inner_links =
    nodes.keys().map(node => if is_blocked[node] { [] } else { renumbered(links[node], nodes) })
  Region {
    is_blocked: nodes.keys().map(node => is_blocked[node]),
    back_links: mirrored(inner_links),
    links: inner_links,
    nodes,
  }
}

fn renumbered(targets: [Size], nodes: Set<Size>) -> List<Size> {
  proved require every to in targets { nodes.has(to) }
  claim is_renumbered(result, targets, nodes)

  targets.map(to => nodes.position(to) else panic("a region has all that its open nodes point to"))
}

fn mirrored(links: [List<Size>]) -> List<List<Size>> {
  proved require every from in 0..links.size {
    every to in links[from] { to < links.size }
  }

  claim result.size == links.size and walk.are_mirrored(links, result)

  var back_links = List.filled(links.size, List<Size>())
  for from, targets in links {
    for done, to in targets {
      invariant every a: Size {
        every b: Size {
          walk.is_link(back_links, b, a)
            == ((a < from and walk.is_link(links, a, b)) or (a == from and targets[..done].has(b)))
        }
      }

      back_links[to].push(from)
    }
  }

  back_links
}
