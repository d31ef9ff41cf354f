// Works out which of a claim's origins come through each record behind it.

part proofs/reliance

import ./bottlenecks
import ./region { Region }
import ./walk

// The numbers are those of the claim's region, and every list has its origins nearest first.
// `given[n]` has the origins that n leads to, if the claim cites n. `lost[n]` has those that the
// claim can't reach without n.
pub data Reliance { origins: List<Size>, given: List<List<Size>>, lost: List<List<Size>> }

pub spec fn Reliance.is_exact(self, region: Region, is_origin: [Bool]) -> Bool {
  walk.has_no_repeats(@origins)
    and (every node: Size {
      @origins.has(node)
        == (node < is_origin.size
          and is_origin[node]
          and walk.leads(region.links, region.is_blocked, 0, node))
    })
    and are_given(@given, region, @origins)
    and are_lost(@lost, region, @origins)
}

pub spec fn are_given(given: [List<Size>], region: Region, origins: [Size]) -> Bool {
  are_sublists(given, region.nodes.size, origins) and every node in 0..given.size {
    every origin in origins {
      given[node].has(origin)
        == (region.links[0].has(node) and walk.leads(region.links, region.is_blocked, node, origin))
    }
  }
}

pub spec fn are_lost(lost: [List<Size>], region: Region, origins: [Size]) -> Bool {
  are_sublists(lost, region.nodes.size, origins) and every node in 0..lost.size {
    every origin in origins {
      lost[node].has(origin) == walk.cuts_off(region.links, region.is_blocked, node, 0, origin)
    }
  }
}

// There are `count` lists, and each has some of the origins, once each.
pub spec fn are_sublists(lists: [List<Size>], count: Int, origins: [Size]) -> Bool {
  lists.size == count and every node in 0..count {
    lists[node].size <= origins.size
      and walk.has_no_repeats(lists[node])
      and every origin in lists[node] { origins.has(origin) }
  }
}

// This takes one search for each origin, of just the records that lead to it, however many
// citations and reports the claim has.
pub fn Reliance.of(region: Region, is_origin: [Bool]) -> Reliance {
  require is_origin.size == region.nodes.size
  claim terminates
  claim never panics
  claim result.is_exact(region, is_origin)

  size = region.nodes.size
  var is_cited = List.filled(size, false), is_blocked = copy region.is_blocked
  walk.set_each(edit is_cited, region.links[0], true)

  var reliance = Reliance { origins: [], given: List.filled(size, []), lost: List.filled(size, []) }
  reach = walk.search(region.links, region.is_blocked, 0)
  for position, origin in reach.nodes {
    invariant is_blocked == region.is_blocked
    invariant reliance.origins == reach.nodes[..position].filter(node => is_origin[node])
    invariant are_given(reliance.given, region, reliance.origins)
    invariant are_lost(reliance.lost, region, reliance.origins)

    if not is_origin[origin] { continue }
    trail = reach.trail_to(position, proof_only(region.links), proof_only(region.is_blocked))
    sweep = bottlenecks.sweep(region.back_links, edit is_blocked, trail.reversed())
    proof same_backward(region, origin)
    prove every node in sweep.reached { node < size } by {
      walk.ends_are_open(region.back_links, region.is_blocked, origin, node)
    }

    prove not reliance.origins.has(origin)
    reliance.origins.push(origin)
    add_to_each(edit reliance.given, sweep.reached.filter(node => is_cited[node]), origin)
    add_to_each(edit reliance.lost, sweep.bottlenecks, origin)
  }

  reliance
}

fn add_to_each(edit lists: [List<Size>], nodes: [Size], origin: Size) {
  proved require walk.has_no_repeats(nodes) and every node in nodes { node < lists.size }
  claim is_added(lists, old lists, nodes, origin)

  for node in nodes { lists[node].push(origin) }
}
