// The citation graph, with a number for each record, and the rules about support.
//
// Support is never stored. It's worked out from the citations each time that it's asked for, so
// there's no stale count for a circle of reports to keep alive.

part impacts, proofs/network, proofs/impacts

import ./rewind { Rewind, Schedule, is_reach }
import ./walk

// A claim is a statement to check, an origin is firsthand, and a report passes on what it cites.
pub type Kind = claim | report | origin

// `nodes` begins with the record that was asked about, and ends with `origin`.
pub data Trail { origin: Size, nodes: List<Size> }

pub type Network {
  pub readonly kinds: List<Kind>,
  pub readonly is_retracted: List<Bool>,
  pub readonly cites: List<List<Size>>,
  cited_by: List<List<Size>>,
}
  claim @is_retracted.size == @kinds.size and @cites.size == @kinds.size
  claim @cited_by.size == @kinds.size and walk.are_mirrored(@cites, @cited_by)

  // A citation is stored once, so a search's work doesn't grow with how often it was repeated.
  claim every node in 0..@kinds.size {
    walk.has_no_repeats(@cites[node]) and walk.has_no_repeats(@cited_by[node])
  }

pub spec fn Network.is_kind(self, node: Size, kind: Kind) -> Bool {
  node < @kinds.size and @kinds[node] == kind
}

pub spec fn Network.has_citation(self, from: Size, to: Size) -> Bool {
  walk.is_link(@cites, from, to)
}

// No claim is retracted or cited, and no origin cites anything.
pub spec fn Network.respects_kinds(self) -> Bool {
  (every node in 0..@kinds.size { not (@kinds[node] == :claim and @is_retracted[node]) })
    and every from: Size {
      every to: Size {
        if @has_citation(from, to) { not @is_kind(from, :origin) and not @is_kind(to, :claim) }
      }
    }
}

// This is what it means for an origin to stand behind a record: a trail of citations leads to it,
// and nothing on that trail has been retracted.
pub spec fn Network.supports(self, origin: Size, node: Size) -> Bool {
  @is_kind(origin, :origin) and walk.leads(@cites, @is_retracted, node, origin)
}

// The number of records that are origins and stand behind this one.
pub spec fn Network.origin_count(self, node: Size) -> Int {
  opaque
  range_list(0, @kinds.size).count(origin => origin >= 0 and @supports(origin, node))
}

// It's the earlier network, with the source marked as retracted.
pub spec fn Network.is_marked(self, source: Size, earlier: Network) -> Bool {
  source < @kinds.size
    and @kinds == earlier.kinds
    and @cites == earlier.cites
    and @is_retracted == earlier.is_retracted.with_item_at(source, true)
}

pub fn Network.new() -> Network {
  Network { kinds: [], is_retracted: [], cites: [], cited_by: [] }
}

// Adds a record that cites nothing yet, and returns its number.
pub fn Network.add(edit self, kind: Kind) -> Size {
  claim result == old @kinds.size and @kinds == old @kinds + [kind]
  claim @is_retracted == old @is_retracted + [false]
  claim every from: Size {
    every to: Size { @has_citation(from, to) == (old self).has_citation(from, to) }
  }

  @kinds.push(kind)
  @is_retracted.push(false)
  @cites.push([])
  @cited_by.push([])
  @kinds.size - 1
}

// Records a citation, unless it's there already.
pub fn Network.cite(edit self, from: Size, to: Size) {
  require from < @kinds.size and to < @kinds.size
  claim @kinds == old @kinds and @is_retracted == old @is_retracted
  claim if (old self).has_citation(from, to) { identical(self, old self) }
  claim every a: Size {
    every b: Size {
      @has_citation(a, b) == ((old self).has_citation(a, b) or (a == from and b == to))
    }
  }

  // Either list would tell. The shorter keeps this quick for a record with very many citations.
  is_repeat = if @cites[from].size <= @cited_by[to].size {
    @cites[from].has(to)
  } else {
    @cited_by[to].has(from)
  }

  if is_repeat { return }
  @cites[from].push(to)
  @cited_by[to].push(from)
}

// Returns the origins that stand behind a record, nearest first.
pub fn Network.origins(self, node: Size) -> List<Size> {
  claim every origin: Size { result.has(origin) == @supports(origin, node) }
  claim walk.has_no_repeats(result)
  claim result.size == @origin_count(node) by { list_has_count(self, node, result) }

  @origins_given(@is_retracted, node)
}

// The same, if these were the records that had been retracted.
fn Network.origins_given(self, is_retracted: [Bool], node: Size) -> List<Size> {
  proved require is_retracted.size == @kinds.size
  claim @are_origins(result, is_retracted, node)

  @only(:origin, walk.search(@cites, is_retracted, node).nodes)
}

// Returns a shortest trail from a record to each of its origins, nearest first.
pub fn Network.trails(self, node: Size) -> List<Trail> {
  claim every trail in result {
    @is_kind(trail.origin, :origin)
      and walk.is_trail(@cites, @is_retracted, trail.nodes, node, trail.origin)
  }

  claim every origin: Size {
    result.any(trail => trail.origin == origin) == @supports(origin, node)
  }

  claim walk.has_no_repeats(result.map(trail => trail.origin))

  reach = walk.search(@cites, @is_retracted, node)
  var trails = List<Trail>()
  for position, found in reach.nodes {
    invariant trails.map(trail => trail.origin)
      == reach.nodes[..position].filter(each => @kinds[each] == :origin)
    invariant every trail in trails {
      @is_kind(trail.origin, :origin)
        and walk.is_trail(@cites, @is_retracted, trail.nodes, node, trail.origin)
    }

    if @kinds[found] == :origin {
      nodes = reach.trail_to(position, proof_only(@cites), proof_only(@is_retracted))
      trails.push(Trail { origin: found, nodes })
    }
  }

  trails
}

// Marks a source as retracted, without working out what that affects.
pub fn Network.mark_retracted(edit self, source: Size) {
  require source < @kinds.size
  claim @is_marked(source, old self)

  @is_retracted[source] = true
}

// Returns the records of one kind, in the same order.
fn Network.only(self, kind: Kind, nodes: [Size]) -> List<Size> {
  proved require every node in nodes { node < @kinds.size }
  claim every node: Size {
    result.has(node) == (@is_kind(node, kind) and nodes.has(node))
  }

  claim if walk.has_no_repeats(nodes) { walk.has_no_repeats(result) }

  nodes.filter(node => @kinds[node] == kind)
}
