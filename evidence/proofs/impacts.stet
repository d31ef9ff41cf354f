// Lemmas about retracting a source, and several in turn.

part of network

// The impact counts `standing`, and has lost the rest of `at_risk`.
spec fn Impact.keeps_just(self, standing: [Size], at_risk: [Size]) -> Bool {
  @standing_count == standing.size
    and (if walk.has_no_repeats(at_risk) { walk.has_no_repeats(@lost) })
    and every node: Size {
      @lost.has(node) == (at_risk.has(node) and not standing.has(node))
    }
}

// A claim that leads to the source loses those of the source's origins that it's left without.
proof fn only_at_risk_is_lost(
  earlier: Network,
  later: Network,
  source: Size,
  at_risk: [Size],
  standing: [Size],
  impact: Impact,
) {
  require later.is_marked(source, earlier), impact.keeps_just(standing, at_risk)
  require walk.leads(earlier.cites, earlier.is_retracted, impact.claim_node, source)
  require earlier.are_origins(at_risk, earlier.is_retracted, source)
  require later.are_origins(standing, later.is_retracted, impact.claim_node)
  claim is_exact(impact, earlier, later)

  node = impact.claim_node
  list_has_count(later, node, standing)

  // The claim had all of the source's origins.
  prove every origin in at_risk { earlier.supports(origin, node) } by {
    walk.trails_join(earlier.cites, earlier.is_retracted, node, source, origin)
  }

  // Whatever it has lost came through the source.
  prove every origin: Size {
    if earlier.supports(origin, node) and not later.supports(origin, node) {
      earlier.supports(origin, source)
    }
  } by {
    walk.blocking_cuts_through(earlier.cites, earlier.is_retracted, source, node, origin)
  }
}

// The schedule starts from this network, and retracts no claim.
spec fn Network.can_follow(self, schedule: Schedule) -> Bool {
  schedule.blocked(0) == @is_retracted
    and walk.is_graph(@cites, @is_retracted)
    and every node in 0..@kinds.size {
      if @kinds[node] == :claim { schedule.turns[node] == schedule.order.size }
    }
}

// The schedule blocks just what the turns so far have retracted.
proof fn blocks_as_retracted(network: Network, schedule: Schedule, turn: Int) {
  require network.can_follow(schedule), 0 <= turn <= schedule.order.size
  claim network.without(schedule.order[..turn]).is_retracted == schedule.blocked(turn)
}

// As this turn begins, the record leads to the turn's source.
spec fn Network.reaches(self, schedule: Schedule, turn: Int, node: Size) -> Bool {
  0 <= turn < schedule.order.size
    and walk.leads(@cites, schedule.blocked(turn), node, schedule.order[turn])
}

spec fn Network.is_first(self, schedule: Schedule, turn: Int, node: Size) -> Bool {
  @reaches(schedule, turn, node) and every each in 0..turn { not @reaches(schedule, each, node) }
}

spec fn Network.are_origins_among(self, origins: Set<Size>, nodes: [Size]) -> Bool {
  every node: Size {
    origins.has(node) == (@is_kind(node, :origin) and nodes.has(node))
  }
}

spec fn Network.is_exact_at(self, impact: Impact, schedule: Schedule, turn: Int) -> Bool {
  opaque
  0 <= turn < schedule.order.size
    and is_exact(impact, @without(schedule.order[..turn]), @without(schedule.order[..turn + 1]))
}

// `impacts` is `before` with the claim's impact added, if it has one in this turn.
spec fn Network.adds(
  self,
  impacts: [Impact],
  before: [Impact],
  schedule: Schedule,
  turn: Int,
  node: Size,
) -> Bool {
  if not @reaches(schedule, turn, node) { return identical(impacts, before) }
  impacts.size == before.size + 1
    and identical(impacts[..before.size], before)
    and impacts[before.size].claim_node == node
    and @is_exact_at(impacts[before.size], schedule, turn)
}

// These are the turn's impacts on the claims that have been searched, in any order.
spec fn Network.lists(
  self,
  impacts: [Impact],
  schedule: Schedule,
  turn: Int,
  searched: [Size],
) -> Bool {
  opaque
  impacts.all_distinct(impact => impact.claim_node)
    and (every impact in impacts { @is_exact_at(impact, schedule, turn) })
    and every node: Size {
      impacts.any(impact => impact.claim_node == node)
        == (searched.has(node) and @reaches(schedule, turn, node))
    }
}

spec fn Network.lists_all(
  self,
  impacts: [List<Impact>],
  schedule: Schedule,
  searched: [Size],
) -> Bool {
  impacts.size == schedule.order.size
    and every turn in 0..impacts.size { @lists(impacts[turn], schedule, turn, searched) }
}

// The marks are on all that's retracted as this turn begins, and on whatever cites a marked record
// that stood at first.
spec fn Network.marks_all_reached(self, is_met: [Bool], schedule: Schedule, turn: Int) -> Bool {
  is_met.size == @kinds.size
    and schedule.turns.size == @kinds.size
    and (every node in 0..is_met.size {
      if schedule.turns[node] < turn { is_met[node] }
    })
    and every from: Size {
      every to: Size {
        if @has_citation(from, to)
            and walk.is_open(is_met, from)
            and walk.is_open(@is_retracted, to) {
          walk.is_open(is_met, to)
        }
      }
    }
}

// A record with no mark led to none of the sources so far.
proof fn unmet_is_unreached(
  network: Network,
  is_met: [Bool],
  schedule: Schedule,
  turn: Int,
  node: Size,
) {
  require network.can_follow(schedule), network.marks_all_reached(is_met, schedule, turn)
  require walk.is_open(is_met, node)
  claim every each in 0..turn { not network.reaches(schedule, each, node) }

  prove every each in 0..min(turn, schedule.order.size) {
    every route: walk.Route {
      not walk.is_trail(
        network.cites,
        schedule.blocked(each),
        route.nodes,
        node,
        schedule.order[each],
      )
    }
  } by {
    if walk.is_trail(
      network.cites,
      schedule.blocked(each),
      route.nodes,
      node,
      schedule.order[each],
    ) {
      prove every i in 0..route.nodes.size { walk.is_open(is_met, route.nodes[i]) }
    }
  }
}

// The search back from a source finds the records for which this is the first turn.
proof fn meets_in_turn(
  network: Network,
  before: [Bool],
  after: [Bool],
  met: [Size],
  schedule: Schedule,
  turn: Int,
) {
  require network.can_follow(schedule), network.marks_all_reached(before, schedule, turn)
  require 0 <= turn < schedule.order.size, after.size == before.size
  require every node: Size {
    met.has(node) == walk.leads(network.cited_by, before, schedule.order[turn], node)
  }

  require every node in 0..after.size { after[node] == (before[node] or met.has(node)) }
  claim network.marks_all_reached(after, schedule, turn + 1)
  claim every node in met {
    walk.is_open(before, node) and network.is_first(schedule, turn, node)
  }

  source = schedule.order[turn]
  walk.first_link(network.cited_by, before, source, source)

  // Each of them leads to the source without passing a mark, and led to no earlier source.
  prove every node in met {
    walk.is_open(before, node) and network.is_first(schedule, turn, node)
  } by {
    walk.mirror_leads_back(network.cites, network.cited_by, before, node, source)
    walk.fewer_blocked(network.cites, before, schedule.blocked(turn), node, source)
    unmet_is_unreached(network, before, schedule, turn, node)
  }
}

// Every claim that some turn reaches has been searched.
spec fn Network.covers(self, schedule: Schedule, searched: [Size]) -> Bool {
  (every node in searched { @is_kind(node, :claim) }) and every node: Size {
    every turn in 0..schedule.order.size {
      if @is_kind(node, :claim) and @reaches(schedule, turn, node) { searched.has(node) }
    }
  }
}

proof fn all_are_searched(network: Network, is_met: [Bool], schedule: Schedule, searched: [Size]) {
  require network.can_follow(schedule),
    network.marks_all_reached(is_met, schedule, schedule.order.size)
  require every node: Size {
    searched.has(node) == (network.is_kind(node, :claim) and is_met[node])
  }

  claim network.covers(schedule, searched)
}

proof fn one_more_claim(
  network: Network,
  before: [List<Impact>],
  after: [List<Impact>],
  schedule: Schedule,
  searched: [Size],
  node: Size,
) {
  require network.lists_all(before, schedule, searched), not searched.has(node)
  require after.size == before.size,
    every turn in 0..after.size {
      network.adds(after[turn], before[turn], schedule, turn, node)
    }

  claim network.lists_all(after, schedule, searched + [node])
}

spec fn are_sorted(impacts: [Impact], unsorted: [Impact]) -> Bool {
  is_permutation(impacts, unsorted) and impacts.sorted((a, b) => a.claim_node < b.claim_node)
}

proof fn sorted_are_impacts(
  network: Network,
  unsorted: [List<Impact>],
  impacts: [List<Impact>],
  schedule: Schedule,
  searched: [Size],
) {
  require network.can_follow(schedule), network.covers(schedule, searched)
  require network.lists_all(unsorted, schedule, searched), impacts.size == unsorted.size
  require every turn in 0..impacts.size { are_sorted(impacts[turn], unsorted[turn]) }
  claim network.are_impacts_in_turn(impacts, schedule.order)

  prove every turn, source in schedule.order {
    are_impacts(
      impacts[turn],
      source,
      network.without(schedule.order[..turn]),
      network.without(schedule.order[..turn + 1]),
    )
  } by {
    turn_is_complete(network, unsorted[turn], impacts[turn], schedule, turn, searched)
  }
}

proof fn turn_is_complete(
  network: Network,
  unsorted: [Impact],
  impacts: [Impact],
  schedule: Schedule,
  turn: Int,
  searched: [Size],
) {
  require network.can_follow(schedule), network.covers(schedule, searched)
  require 0 <= turn < schedule.order.size, network.lists(unsorted, schedule, turn, searched)
  require are_sorted(impacts, unsorted)
  claim are_impacts(
    impacts,
    schedule.order[turn],
    network.without(schedule.order[..turn]),
    network.without(schedule.order[..turn + 1]),
  )

  blocks_as_retracted(network, schedule, turn)
}

// A claim loses the origins among what a turn cuts off.
proof fn step_is_exact(
  network: Network,
  schedule: Schedule,
  turn: Int,
  kept: [Size],
  cut_off: [Size],
  standing: Set<Size>,
  impact: Impact,
) {
  require network.can_follow(schedule), 0 <= turn < schedule.order.size
  require is_reach(kept, network.cites, schedule.blocked(turn + 1), impact.claim_node)
  require is_reach(kept + cut_off, network.cites, schedule.blocked(turn), impact.claim_node)
  require network.are_origins_among(standing, kept)
  require impact.standing_count == standing.size, walk.has_no_repeats(impact.lost)
  require every node: Size {
    impact.lost.has(node) == (network.is_kind(node, :origin) and cut_off.has(node))
  }

  claim network.is_exact_at(impact, schedule, turn)

  blocks_as_retracted(network, schedule, turn)
  blocks_as_retracted(network, schedule, turn + 1)
  list_has_count(network.without(schedule.order[..turn + 1]), impact.claim_node, standing.keys())
}

// This is `only_at_risk_is_lost`, for a turn of a schedule.
proof fn first_is_exact(
  network: Network,
  schedule: Schedule,
  turn: Int,
  at_risk: [Size],
  kept: [Size],
  standing: Set<Size>,
  impact: Impact,
) {
  require network.can_follow(schedule), network.reaches(schedule, turn, impact.claim_node)
  require network.are_origins(at_risk, schedule.blocked(turn), schedule.order[turn])
  require is_reach(kept, network.cites, schedule.blocked(turn + 1), impact.claim_node)
  require network.are_origins_among(standing, kept), impact.keeps_just(standing.keys(), at_risk)
  claim network.is_exact_at(impact, schedule, turn)

  blocks_as_retracted(network, schedule, turn)
  blocks_as_retracted(network, schedule, turn + 1)
  earlier = network.without(schedule.order[..turn])
  later = network.without(schedule.order[..turn + 1])
  only_at_risk_is_lost(earlier, later, schedule.order[turn], at_risk, standing.keys(), impact)
}
