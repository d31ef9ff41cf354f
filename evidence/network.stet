// The citation graph, with a number for each record, and the rules about support.
//
// Support is never stored. It's worked out from the citations each time that it's asked for, so
// there's no stale count for a circle of reports to keep alive.

part proofs/network, proofs/turns

import ./rewind { Rewind, Schedule, is_reach }
import ./walk

// A claim is a statement to check, an origin is firsthand, and a report passes on what it cites.
pub type Kind = claim | report | origin

// `nodes` begins with the record that was asked about, and ends with `origin`.
pub data Trail { origin: Size, nodes: List<Size> }

// What a retraction did to a claim whose citations led to the source. `lost` is empty if the claim
// has other trails to all of its origins. `standing_count` is the number of origins that are left.
pub data Impact { claim_node: Size, lost: List<Size>, standing_count: Size }

pub type Network {
  pub readonly kinds: List<Kind>,
  pub readonly is_retracted: List<Bool>,
  pub readonly cites: List<List<Size>>,
  cited_by: List<List<Size>>,
}
  claim @is_retracted.size == @kinds.size and @cites.size == @kinds.size
  claim @cited_by.size == @kinds.size and walk.are_mirrored(@cites, @cited_by)

  // A citation is stored once, so a search's work doesn't grow with how often it was repeated.
  claim every node in 0..@kinds.size {
    walk.has_no_repeats(@cites[node]) and walk.has_no_repeats(@cited_by[node])
  }

pub spec fn Network.is_kind(self, node: Size, kind: Kind) -> Bool {
  node < @kinds.size and @kinds[node] == kind
}

pub spec fn Network.has_citation(self, from: Size, to: Size) -> Bool {
  walk.is_link(@cites, from, to)
}

// No claim is retracted or cited, and no origin cites anything.
pub spec fn Network.respects_kinds(self) -> Bool {
  (every node in 0..@kinds.size { not (@kinds[node] == :claim and @is_retracted[node]) })
    and every from: Size {
      every to: Size {
        if @has_citation(from, to) { not @is_kind(from, :origin) and not @is_kind(to, :claim) }
      }
    }
}

// This is what it means for an origin to stand behind a record: a trail of citations leads to it,
// and nothing on that trail has been retracted.
pub spec fn Network.supports(self, origin: Size, node: Size) -> Bool {
  @is_kind(origin, :origin) and walk.leads(@cites, @is_retracted, node, origin)
}

// The number of records that are origins and stand behind this one.
pub spec fn Network.origin_count(self, node: Size) -> Int {
  opaque
  range_list(0, @kinds.size).count(origin => origin >= 0 and @supports(origin, node))
}

pub fn Network.new() -> Network {
  Network { kinds: [], is_retracted: [], cites: [], cited_by: [] }
}

// Adds a record that cites nothing yet, and returns its number.
pub fn Network.add(edit self, kind: Kind) -> Size {
  claim result == old @kinds.size and @kinds == old @kinds + [kind]
  claim @is_retracted == old @is_retracted + [false]
  claim every from: Size {
    every to: Size { @has_citation(from, to) == (old self).has_citation(from, to) }
  }

  @kinds.push(kind)
  @is_retracted.push(false)
  @cites.push([])
  @cited_by.push([])
  @kinds.size - 1
}

// Records a citation, unless it's there already.
pub fn Network.cite(edit self, from: Size, to: Size) {
  require from < @kinds.size and to < @kinds.size
  claim @kinds == old @kinds and @is_retracted == old @is_retracted
  claim if (old self).has_citation(from, to) { identical(self, old self) }
  claim every a: Size {
    every b: Size {
      @has_citation(a, b) == ((old self).has_citation(a, b) or (a == from and b == to))
    }
  }

  // Either list would tell. The shorter keeps this quick for a record with very many citations.
  is_repeat = if @cites[from].size <= @cited_by[to].size {
    @cites[from].has(to)
  } else {
    @cited_by[to].has(from)
  }

  if is_repeat { return }
  @cites[from].push(to)
  @cited_by[to].push(from)
}

// Returns the origins that stand behind a record, nearest first.
pub fn Network.origins(self, node: Size) -> List<Size> {
  claim every origin: Size { result.has(origin) == @supports(origin, node) }
  claim walk.has_no_repeats(result)
  claim result.size == @origin_count(node) by { list_has_count(self, node, result) }

  walk.search(@cites, @is_retracted, node).nodes.filter(found => @kinds[found] == :origin)
}

// Returns a shortest trail from a record to each of its origins, nearest first.
pub fn Network.trails(self, node: Size) -> List<Trail> {
  claim every trail in result {
    @is_kind(trail.origin, :origin)
      and walk.is_trail(@cites, @is_retracted, trail.nodes, node, trail.origin)
  }

  claim every origin: Size {
    result.any(trail => trail.origin == origin) == @supports(origin, node)
  }

  claim walk.has_no_repeats(result.map(trail => trail.origin))

  reach = walk.search(@cites, @is_retracted, node)
  var trails = List<Trail>()
  for position, found in reach.nodes {
    invariant trails.map(trail => trail.origin)
      == reach.nodes[..position].filter(each => @kinds[each] == :origin)
    invariant every trail in trails {
      @is_kind(trail.origin, :origin)
        and walk.is_trail(@cites, @is_retracted, trail.nodes, node, trail.origin)
    }

    if @kinds[found] == :origin {
      nodes = reach.trail_to(position, proof_only(@cites), proof_only(@is_retracted))
      trails.push(Trail { origin: found, nodes })
    }
  }

  trails
}

// Marks a source as retracted, without working out what that affects.
pub fn Network.mark_retracted(edit self, source: Size) {
  require source < @kinds.size
  claim @kinds == old @kinds and @cites == old @cites
  claim @is_retracted == (old @is_retracted).with_item_at(source, true)

  @is_retracted[source] = true
}

// Retracts a source, and returns what that did to each claim that led to it, in their own order.
pub fn Network.retract(edit self, source: Size) -> List<Impact> {
  require source < @kinds.size
  claim @kinds == old @kinds and @cites == old @cites
  claim @is_retracted == (old @is_retracted).with_item_at(source, true)

  // The claims that led to the source are listed, in order, with just the origins that they lost.
  claim every node: Size {
    result.any(impact => impact.claim_node == node)
      == (@is_kind(node, :claim) and walk.leads(@cites, old @is_retracted, node, source))
  }

  claim are_ascending(result.map(impact => impact.claim_node))
  claim every impact in result { is_exact(impact, old self, self) }

  // Nothing loses support without being listed.
  claim every node: Size {
    every origin: Size {
      if @is_kind(node, :claim)
          and (old self).supports(origin, node)
          and not @supports(origin, node) {
        result.any(impact => impact.claim_node == node and impact.lost.has(origin))
      }
    }
  }

  // A trail that avoids the source keeps its origin standing.
  claim every route: walk.Route {
    every node: Size {
      every origin: Size {
        if walk.is_trail(@cites, old @is_retracted, route.nodes, node, origin)
            and not route.nodes.has(source)
            and @is_kind(origin, :origin) {
          @supports(origin, node)
        }
      }
    }
  } by {
    walk.trail_leads(@cites, @is_retracted, route, node, origin)
  }

  // Nothing gains support.
  claim every node: Size {
    every origin: Size {
      if @supports(origin, node) { (old self).supports(origin, node) }
    }
  } by {
    walk.blocking_adds_nothing(@cites, old @is_retracted, source, node, origin)
  }

  // A retracted origin supports nothing, whatever circles there are.
  claim every node: Size { not @supports(source, node) }

  // Only what the source led to can be lost, and only by what led to it.
  spec earlier = self
  at_risk = @origins(source)
  claims = @claims_leading_to(source)
  @mark_retracted(source)

  prove every node: Size {
    every origin: Size {
      if earlier.supports(origin, node) and not @supports(origin, node) {
        walk.leads(@cites, earlier.is_retracted, node, source) and earlier.supports(origin, source)
      }
    }
  } by {
    walk.blocking_cuts_through(@cites, earlier.is_retracted, source, node, origin)
  }

  var impacts = List<Impact>()
  for done, claim_node in claims {
    invariant impacts.map(impact => impact.claim_node) == claims[..done]
    invariant every impact in impacts { is_exact(impact, earlier, self) }

    prove every origin in at_risk { earlier.supports(origin, claim_node) } by {
      walk.trails_join(@cites, earlier.is_retracted, claim_node, source, origin)
    }

    standing = Set.of(@origins(claim_node))
    lost = at_risk.filter(origin => not standing.has(origin))
    prove standing.size == @origin_count(claim_node)
    prove walk.has_no_repeats(lost)
    impacts.push(Impact { claim_node, lost, standing_count: standing.size })
  }

  impacts
}

// Retracts the sources in turn, and returns what `retract` would for each.
pub fn Network.retract_each(edit self, sources: [Size]) -> List<List<Impact>> {
  proved require walk.has_no_repeats(sources) and @respects_kinds()
  proved require every source in sources {
    walk.is_open(@is_retracted, source) and not @is_kind(source, :claim)
  }

  claim identical(self, (old self).without(sources))
  claim result.size == sources.size and every turn, source in sources {
    are_impacts(
      result[turn],
      source,
      (old self).without(sources[..turn]),
      (old self).without(sources[..turn + 1]),
    )
  }

  // With no later turns to cover, a plain search is a little quicker.
  if sources is [only] {
    prove identical(@without(sources[..0]), self)
    return [@retract(only)]
  }

  schedule = Schedule.new(@is_retracted, sources)
  impacts = @foresee(schedule)
  prove every turn in 0..=sources.size { identical(@without(sources[..turn]), @at(schedule, turn)) }

  walk.set_each(edit @is_retracted, sources, true)
  impacts
}

// Works out each turn's impacts. A claim is searched just once, at the first turn whose source it
// leads to, and that search covers the later turns too.
fn Network.foresee(self, schedule: Schedule) -> List<List<Impact>> {
  proved require @can_follow(schedule)
  claim result.size == schedule.order.size and every turn, source in schedule.order {
    are_impacts(result[turn], source, @at(schedule, turn), @at(schedule, turn + 1))
  }

  var impacts = List.filled(schedule.order.size, List<Impact>())
  var is_retracted = copy @is_retracted, is_met = copy @is_retracted
  spec var searched: [Size] = []
  for turn, source in schedule.order {
    invariant is_retracted == schedule.blocked(turn) and @has_met(is_met, schedule, turn)
    invariant every node: Size {
      searched.has(node) == (@is_kind(node, :claim) and is_met[node])
    }

    invariant @lists_all(impacts, schedule, searched)

    met = walk.search(@cited_by, is_met, source).nodes
    spec met_earlier = is_met
    spec searched_earlier = searched
    walk.set_each(edit is_met, met, true)
    proof meets_in_turn(self, met_earlier, is_met, met, schedule, turn)
    claims = met.filter(node => @kinds[node] == :claim)
    prove walk.has_no_repeats(claims)
    prove every node in claims { not searched.has(node) }

    // What's behind the source is searched once for all these claims, and not by each of them.
    if not claims.is_empty() {
      at_risk = @origins_among(walk.search(@cites, is_retracted, source).nodes)
      for done, claim_node in claims {
        invariant searched == searched_earlier + claims[..done]
        invariant @lists_all(impacts, schedule, searched)

        spec before = impacts
        prove not searched.has(claim_node)
        @add_impacts(edit impacts, schedule, turn, claim_node, at_risk)
        proof one_more_claim(self, before, impacts, schedule, searched, claim_node)
        spec searched = searched + [claim_node]
      }
    }

    is_retracted[source] = true
  }

  proof all_are_searched(self, is_met, schedule, searched)
  spec unsorted = impacts
  for turn in 0..impacts.size {
    invariant impacts.size == unsorted.size
    invariant every later in turn..impacts.size { identical(impacts[later], unsorted[later]) }
    invariant every done in 0..turn {
      are_impacts(impacts[done], schedule.order[done], @at(schedule, done), @at(schedule, done + 1))
    }

    prove @lists(impacts[turn], schedule, turn, searched)
    impacts[turn].sort_by(impact => impact.claim_node)
    proof sorted_are_impacts(self, unsorted[turn], impacts[turn], schedule, turn, searched)
  }

  impacts
}

// Adds a claim's impact to each turn whose source it leads to. The first of those is `first`, whose
// source had the origins `at_risk`.
fn Network.add_impacts(
  self,
  edit impacts: [List<Impact>],
  schedule: Schedule,
  first: Size,
  claim_node: Size,
  at_risk: [Size],
) {
  proved require @can_follow(schedule) and impacts.size == schedule.order.size
  proved require @is_kind(claim_node, :claim) and @is_first(schedule, first, claim_node)
  proved require @are_origins(at_risk, schedule, first, schedule.order[first])
  claim every turn in 0..impacts.size {
    @adds(impacts[turn], (old impacts)[turn], schedule, turn, claim_node)
  }

  var rewind = Rewind.new(@cites, schedule, claim_node, earliest: first + 1)
  var standing = Set.of(@origins_among(rewind.nodes))
  loop {
    invariant rewind.is_from(@cites, schedule, claim_node) and rewind.earliest == first + 1
    invariant first < rewind.turn <= impacts.size and rewind.nodes.size > 0
    invariant rewind.nodes[0] == claim_node
    invariant every node: Size {
      standing.has(node) == (@is_kind(node, :origin) and rewind.nodes.has(node))
    }

    invariant every turn in 0..rewind.turn { identical(impacts[turn], (old impacts)[turn]) }
    invariant every turn in rewind.turn..impacts.size {
      @adds(impacts[turn], (old impacts)[turn], schedule, turn, claim_node)
    }

    decreases rewind.turn

    known = rewind.nodes.size
    spec kept = rewind.nodes
    if not rewind.step(@cites, schedule) { break }
    lost = @origins_among(rewind.nodes[known..])
    impact = Impact { claim_node, lost, standing_count: standing.size }
    prove rewind.nodes == kept + rewind.nodes[known..]
    prove @are_origins(standing.keys(), schedule, rewind.turn + 1, claim_node)
    proof step_is_exact(
      self,
      schedule,
      rewind.turn,
      kept,
      rewind.nodes[known..],
      standing.keys(),
      impact,
    )
    standing.extend(lost)
    impacts[rewind.turn].push(impact)
  }

  lost = at_risk.filter(origin => not standing.has(origin))
  impact = Impact { claim_node, lost, standing_count: standing.size }
  prove @are_origins(standing.keys(), schedule, first + 1, claim_node)
  prove walk.has_no_repeats(impact.lost)
  proof first_is_exact(self, schedule, first, at_risk, standing.keys(), impact)
  impacts[first].push(impact)
}

fn Network.origins_among(self, nodes: [Size]) -> List<Size> {
  proved require every node in nodes { node < @kinds.size }
  claim every node: Size {
    result.has(node) == (@is_kind(node, :origin) and nodes.has(node))
  }

  claim if walk.has_no_repeats(nodes) { walk.has_no_repeats(result) }

  nodes.filter(node => @kinds[node] == :origin)
}

// The network as it would be with these sources retracted too. A claim is never retracted.
pub spec fn Network.without(self, sources: [Size]) -> Network {
  claim result.kinds == @kinds and result.cites == @cites
  claim every node in 0..@kinds.size {
    result.is_retracted[node]
      == (@is_retracted[node] or (@kinds[node] != :claim and sources.has(node)))
  }

  is_retracted = range_list(0, @kinds.size).map(
    node => not walk.is_open(@is_retracted, node)
      or (0 <= node < @kinds.size and @kinds[node] != :claim and sources.has(node))
  )
  Network { ..self, is_retracted }
}

// There's an exact impact for just the claims that led to the source, in their own order.
pub spec fn are_impacts(impacts: [Impact], source: Size, earlier: Network, later: Network) -> Bool {
  are_ascending(impacts.map(impact => impact.claim_node))
    and (every impact in impacts { is_exact(impact, earlier, later) })
    and every node: Size {
      impacts.any(impact => impact.claim_node == node)
        == (earlier.is_kind(node, :claim)
          and walk.leads(earlier.cites, earlier.is_retracted, node, source))
    }
}

// The impact lists just the origins that its claim had earlier and doesn't have later, each once,
// and counts those that are left.
pub spec fn is_exact(impact: Impact, earlier: Network, later: Network) -> Bool {
  impact.standing_count == later.origin_count(impact.claim_node)
    and walk.has_no_repeats(impact.lost)
    and every origin: Size {
      impact.lost.has(origin)
        == (earlier.supports(origin, impact.claim_node)
          and not later.supports(origin, impact.claim_node))
    }
}

pub spec fn are_ascending(nodes: [Size]) -> Bool {
  every j in 0..nodes.size {
    every i in 0..j { nodes[i] < nodes[j] }
  }
}

fn Network.claims_leading_to(self, source: Size) -> List<Size> {
  claim every node: Size {
    result.has(node) == (@is_kind(node, :claim) and walk.leads(@cites, @is_retracted, node, source))
  }

  claim are_ascending(result)

  prove every node: Size {
    walk.leads(@cites, @is_retracted, node, source)
      == walk.leads(@cited_by, @is_retracted, source, node)
  } by {
    walk.mirror_leads_back(@cites, @cited_by, @is_retracted, node, source)
  }

  walk.search(@cited_by, @is_retracted, source).nodes
    .filter(node => @kinds[node] == :claim)
    .sorted()
}
