// Works out which of a claim's origins come through each record behind it.

import ./bottlenecks
import ./region { Region }
import ./walk

// The numbers are those of the claim's region, and every list has its origins nearest first.
// `given[n]` has the origins that n leads to, if the claim cites n. `lost[n]` has those that the
// claim can't reach without n.
pub data Reliance { origins: List<Size>, given: List<List<Size>>, lost: List<List<Size>> }

// This takes one search for each origin, of just the records that lead to it, however many
// citations and reports the claim has.
pub fn Reliance.of(region: Region, is_origin: [Bool]) -> Reliance {
  size = region.nodes.size
  var is_cited = List.filled(size, false), is_blocked = copy region.is_blocked
  for node in region.links[0] { is_cited[node] = true }

  var reliance = Reliance { origins: [], given: List.filled(size, []), lost: List.filled(size, []) }
  reach = walk.search(region.links, region.is_blocked, 0)
  for position, origin in reach.nodes {
    if not is_origin[origin] { continue }
    trail = reach.trail_to(position, proof_only(region.links), proof_only(region.is_blocked))
    sweep = bottlenecks.sweep(region.back_links, edit is_blocked, trail.reversed())
    reliance.origins.push(origin)
    add_to_each(edit reliance.given, sweep.reached.filter(node => is_cited[node]), origin)
    add_to_each(edit reliance.lost, sweep.bottlenecks, origin)
  }

  reliance
}

fn add_to_each(edit lists: [List<Size>], nodes: [Size], origin: Size) {
  for node in nodes { lists[node].push(origin) }
}
