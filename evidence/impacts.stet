// What retracting a source does to the claims.
//
// Only a claim that leads to the source can lose anything, and only the source's own origins are at
// risk. So each such claim is searched without the source, and it has lost those at risk that the
// search doesn't find. `Impact.of` is that rule, and `are_impacts` says what a right answer is.
//
// Several sources are retracted in turns. The rule gives a claim's impact in the first turn that
// reaches it. Its one search is then a `Rewind`, which also tells what each later turn cuts off.

part of network

// What a retraction did to a claim whose citations led to the source. `lost` is empty if the claim
// has other trails to all of its origins. `standing_count` is the number of origins that are left.
pub data Impact { claim_node: Size, lost: List<Size>, standing_count: Size }

// The network as it would be with these sources retracted too. A claim is never retracted.
pub spec fn Network.without(self, sources: [Size]) -> Network {
  claim result.kinds == @kinds and result.cites == @cites
  claim every node in 0..@kinds.size {
    result.is_retracted[node]
      == (@is_retracted[node] or (@kinds[node] != :claim and sources.has(node)))
  }

  is_retracted = range_list(0, @kinds.size).map(
    node => not walk.is_open(@is_retracted, node)
      or (0 <= node < @kinds.size and @kinds[node] != :claim and sources.has(node))
  )
  Network { ..self, is_retracted }
}

// There's an exact impact for just the claims that led to the source, in their own order.
pub spec fn are_impacts(impacts: [Impact], source: Size, earlier: Network, later: Network) -> Bool {
  are_ascending(impacts.map(impact => impact.claim_node))
    and (every impact in impacts { is_exact(impact, earlier, later) })
    and every node: Size {
      impacts.any(impact => impact.claim_node == node)
        == (earlier.is_kind(node, :claim)
          and walk.leads(earlier.cites, earlier.is_retracted, node, source))
    }
}

// Each turn has the impacts of its source, on the network that the earlier turns left.
pub spec fn Network.are_impacts_in_turn(self, impacts: [List<Impact>], sources: [Size]) -> Bool {
  impacts.size == sources.size and every turn, source in sources {
    are_impacts(impacts[turn], source, @without(sources[..turn]), @without(sources[..turn + 1]))
  }
}

// The impact lists just the origins that its claim had earlier and doesn't have later, each once,
// and counts those that are left.
pub spec fn is_exact(impact: Impact, earlier: Network, later: Network) -> Bool {
  impact.standing_count == later.origin_count(impact.claim_node)
    and walk.has_no_repeats(impact.lost)
    and every origin: Size {
      impact.lost.has(origin)
        == (earlier.supports(origin, impact.claim_node)
          and not later.supports(origin, impact.claim_node))
    }
}

pub spec fn are_ascending(nodes: [Size]) -> Bool {
  every j in 0..nodes.size {
    every i in 0..j { nodes[i] < nodes[j] }
  }
}

// The claim led to a source that had the origins `at_risk`, and it's left with `standing`.
fn Impact.of(claim_node: Size, at_risk: [Size], standing: Set<Size>) -> Impact {
  claim result.claim_node == claim_node and result.keeps_just(standing.keys(), at_risk)

  lost = at_risk.filter(origin => not standing.has(origin))
  Impact { claim_node, lost, standing_count: standing.size }
}

// Retracts one source. It looks only at the records around that source, where a schedule takes a
// pass over them all, so it stays beside `retract_each` for speed.
pub fn Network.retract(edit self, source: Size) -> List<Impact> {
  require source < @kinds.size
  claim @is_marked(source, old self) and are_impacts(result, source, old self, self)

  spec earlier = self
  at_risk = @origins(source)
  claims = @claims_leading_to(source)
  @mark_retracted(source)

  var impacts = List<Impact>()
  for done, claim_node in claims {
    invariant impacts.map(impact => impact.claim_node) == claims[..done]
    invariant every impact in impacts { is_exact(impact, earlier, self) }

    standing = Set.of(@origins(claim_node))
    impact = Impact.of(claim_node, at_risk, standing)
    proof only_at_risk_is_lost(earlier, self, source, at_risk, standing.keys(), impact)
    impacts.push(impact)
  }

  impacts
}

// Retracts the sources in turn, and returns what `retract` would for each.
pub fn Network.retract_each(edit self, sources: [Size]) -> List<List<Impact>> {
  proved require walk.has_no_repeats(sources) and @respects_kinds()
  proved require every source in sources {
    walk.is_open(@is_retracted, source) and not @is_kind(source, :claim)
  }

  claim identical(self, (old self).without(sources))
  claim (old self).are_impacts_in_turn(result, sources)

  // This is only for speed. The rest would give the same answer for one source, but it would pass
  // over all the records to prepare for later turns, and a plain search is quicker than a rewind.
  if sources is [only] {
    prove identical(@without(sources[..0]), self)
    return [@retract(only)]
  }

  impacts = @foresee(Schedule.new(@is_retracted, sources))
  walk.set_each(edit @is_retracted, sources, true)
  impacts
}

// Works out each turn's impacts. A claim is searched just once, in the first turn that reaches it.
fn Network.foresee(self, schedule: Schedule) -> List<List<Impact>> {
  proved require @can_follow(schedule)
  claim @are_impacts_in_turn(result, schedule.order)

  var impacts = List.filled(schedule.order.size, List<Impact>())
  var is_retracted = copy @is_retracted, is_met = copy @is_retracted
  spec var searched: [Size] = []
  for turn, source in schedule.order {
    invariant is_retracted == schedule.blocked(turn) and @marks_all_reached(is_met, schedule, turn)
    invariant every node: Size {
      searched.has(node) == (@is_kind(node, :claim) and is_met[node])
    }

    invariant @lists_all(impacts, schedule, searched)

    claims = @meet_claims(edit is_met, schedule, turn)
    if not claims.is_empty() {
      at_risk = @origins_given(is_retracted, source)
      @search_claims(edit impacts, schedule, turn, claims, at_risk, proof_only(searched))
      spec searched = searched + claims
    }

    is_retracted[source] = true
  }

  proof all_are_searched(self, is_met, schedule, searched)
  spec unsorted = impacts
  sort_each(edit impacts)
  proof sorted_are_impacts(self, unsorted, impacts, schedule, searched)
  impacts
}

// Returns the claims that this turn is the first to reach. It marks all that leads to the turn's
// source, so that no later turn goes through those records again.
fn Network.meet_claims(self, edit is_met: [Bool], schedule: Schedule, turn: Size) -> List<Size> {
  proved require @can_follow(schedule) and turn < schedule.order.size
  proved require @marks_all_reached(is_met, schedule, turn)
  claim @marks_all_reached(is_met, schedule, turn + 1) and walk.has_no_repeats(result)
  claim every node in result {
    @is_kind(node, :claim) and not (old is_met)[node] and @is_first(schedule, turn, node)
  }

  claim every node: Size {
    if @is_kind(node, :claim) { is_met[node] == ((old is_met)[node] or result.has(node)) }
  }

  spec before = is_met
  met = walk.search(@cited_by, is_met, schedule.order[turn]).nodes
  walk.set_each(edit is_met, met, true)
  proof meets_in_turn(self, before, is_met, met, schedule, turn)
  @only(:claim, met)
}

// Adds all the impacts of the claims that the turn `first` is the first to reach.
fn Network.search_claims(
  self,
  edit impacts: [List<Impact>],
  schedule: Schedule,
  first: Size,
  claims: [Size],
  at_risk: [Size],
  searched: ProofOnly<[Size]>,
) {
  proved require @can_follow(schedule) and first < schedule.order.size
  proved require @are_origins(at_risk, schedule.blocked(first), schedule.order[first])
  proved require @lists_all(impacts, schedule, searched) and walk.has_no_repeats(claims)
  proved require every node in claims {
    @is_kind(node, :claim) and not searched.has(node) and @is_first(schedule, first, node)
  }

  claim @lists_all(impacts, schedule, searched + claims)

  for done, claim_node in claims {
    spec before = impacts
    @add_impacts(edit impacts, schedule, first, claim_node, at_risk)
    proof one_more_claim(self, before, impacts, schedule, searched + claims[..done], claim_node)
  }
}

// Adds one claim's impact to each turn that reaches it, from the last of those back to `first`.
fn Network.add_impacts(
  self,
  edit impacts: [List<Impact>],
  schedule: Schedule,
  first: Size,
  claim_node: Size,
  at_risk: [Size],
) {
  proved require @can_follow(schedule) and impacts.size == schedule.order.size
  proved require @is_kind(claim_node, :claim) and @is_first(schedule, first, claim_node)
  proved require @are_origins(at_risk, schedule.blocked(first), schedule.order[first])
  claim every turn in 0..impacts.size {
    @adds(impacts[turn], (old impacts)[turn], schedule, turn, claim_node)
  }

  var rewind = Rewind.new(@cites, schedule, claim_node, earliest: first + 1)
  var standing = Set.of(@only(:origin, rewind.nodes))
  loop {
    invariant first < rewind.turn <= impacts.size and rewind.nodes.size > 0
    invariant rewind.nodes[0] == claim_node
    invariant @are_origins_among(standing, rewind.nodes)
    invariant every turn in 0..rewind.turn { identical(impacts[turn], (old impacts)[turn]) }
    invariant every turn in rewind.turn..impacts.size {
      @adds(impacts[turn], (old impacts)[turn], schedule, turn, claim_node)
    }

    decreases rewind.turn

    known = rewind.nodes.size
    spec kept = rewind.nodes
    if not rewind.step(@cites, schedule) { break }

    // A step finds just what its turn cut off, so there's no need to ask what was at risk.
    lost = @only(:origin, rewind.nodes[known..])
    impact = Impact { claim_node, lost, standing_count: standing.size }
    proof step_is_exact(self, schedule, rewind.turn, kept, rewind.nodes[known..], standing, impact)
    standing.extend(lost)
    impacts[rewind.turn].push(impact)
  }

  impact = Impact.of(claim_node, at_risk, standing)
  proof first_is_exact(self, schedule, first, at_risk, rewind.nodes, standing, impact)
  impacts[first].push(impact)
}

// Puts each turn's impacts in the order of their claims.
fn sort_each(edit impacts: [List<Impact>]) {
  claim every turn in 0..impacts.size { are_sorted(impacts[turn], (old impacts)[turn]) }

  for turn in 0..impacts.size { impacts[turn].sort_by(impact => impact.claim_node) }
}

fn Network.claims_leading_to(self, source: Size) -> List<Size> {
  claim every node: Size {
    result.has(node) == (@is_kind(node, :claim) and walk.leads(@cites, @is_retracted, node, source))
  }

  claim are_ascending(result)

  prove every node: Size {
    walk.leads(@cites, @is_retracted, node, source)
      == walk.leads(@cited_by, @is_retracted, source, node)
  } by {
    walk.mirror_leads_back(@cites, @cited_by, @is_retracted, node, source)
  }

  @only(:claim, walk.search(@cited_by, @is_retracted, source).nodes).sorted()
}
