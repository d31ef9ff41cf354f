// The citation graph, with a number for each record, and the rules about support.
//
// Support is never stored. It's worked out from the citations each time that it's asked for, so
// there's no stale count for a circle of reports to keep alive.

import ./walk

// A claim is a statement to check, an origin is firsthand, and a report passes on what it cites.
pub type Kind = claim | report | origin

// `nodes` begins with the record that was asked about, and ends with `origin`.
pub data Trail { origin: Size, nodes: List<Size> }

pub type Network {
  pub readonly kinds: List<Kind> = [],
  pub readonly is_retracted: List<Bool> = [],
  pub readonly cites: List<List<Size>> = [],
}
  claim @is_retracted.size == @kinds.size and @cites.size == @kinds.size

pub spec fn Network.is_kind(self, node: Size, kind: Kind) -> Bool {
  node < @kinds.size and @kinds[node] == kind
}

pub spec fn Network.has_citation(self, from: Size, to: Size) -> Bool {
  walk.is_link(@cites, from, to)
}

// This is what it means for an origin to stand behind a record: a trail of citations leads to it,
// and nothing on that trail has been retracted.
pub spec fn Network.supports(self, origin: Size, node: Size) -> Bool {
  @is_kind(origin, :origin) and walk.leads(@cites, @is_retracted, node, origin)
}

// Adds a record that cites nothing yet, and returns its number.
pub fn Network.add(edit self, kind: Kind) -> Size {
  claim result == old @kinds.size and @kinds == old @kinds + [kind]
  claim @is_retracted == old @is_retracted + [false]
  claim every from: Size {
    every to: Size { @has_citation(from, to) == (old self).has_citation(from, to) }
  }

  @kinds.push(kind)
  @is_retracted.push(false)
  @cites.push([])
  @kinds.size - 1
}

// A citation that's repeated is stored again, which is harmless, since a search visits a node once.
pub fn Network.cite(edit self, from: Size, to: Size) {
  require from < @kinds.size and to < @kinds.size
  claim @kinds == old @kinds and @is_retracted == old @is_retracted
  claim every a: Size {
    every b: Size {
      @has_citation(a, b) == ((old self).has_citation(a, b) or (a == from and b == to))
    }
  }

  @cites[from].push(to)
}

// Returns the origins that stand behind a record, nearest first.
pub fn Network.origins(self, node: Size) -> List<Size> {
  claim every origin: Size { result.has(origin) == @supports(origin, node) }
  claim walk.has_no_repeats(result)

  walk.search(@cites, @is_retracted, node).nodes.filter(found => @kinds[found] == :origin)
}

// Returns a shortest trail from a record to each of its origins, nearest first.
pub fn Network.trails(self, node: Size) -> List<Trail> {
  claim every trail in result {
    @is_kind(trail.origin, :origin)
      and walk.is_trail(@cites, @is_retracted, trail.nodes, node, trail.origin)
  }

  claim every origin: Size {
    result.any(trail => trail.origin == origin) == @supports(origin, node)
  }

  claim walk.has_no_repeats(result.map(trail => trail.origin))

  reach = walk.search(@cites, @is_retracted, node)
  var trails = List<Trail>()
  for position, found in reach.nodes {
    invariant trails.map(trail => trail.origin)
      == reach.nodes[..position].filter(each => @kinds[each] == :origin)
    invariant every trail in trails {
      @is_kind(trail.origin, :origin)
        and walk.is_trail(@cites, @is_retracted, trail.nodes, node, trail.origin)
    }

    if @kinds[found] == :origin {
      nodes = reach.trail_to(position, proof_only(@cites), proof_only(@is_retracted))
      trails.push(Trail { origin: found, nodes })
    }
  }

  trails
}
