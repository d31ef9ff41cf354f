// Lemmas about retracting sources in turn.

part of network

// The schedule starts from this network, and retracts no claim.
spec fn Network.can_follow(self, schedule: Schedule) -> Bool {
  schedule.blocked(0) == @is_retracted
    and walk.is_graph(@cites, @is_retracted)
    and every node in 0..@kinds.size {
      if @kinds[node] == :claim { schedule.turns[node] == schedule.order.size }
    }
}

// The network as this turn begins.
spec fn Network.at(self, schedule: Schedule, turn: Int) -> Network {
  claim result.kinds == @kinds and result.cites == @cites
  claim if schedule.turns.size == @kinds.size { result.is_retracted == schedule.blocked(turn) }

  if schedule.turns.size != @kinds.size { return self }
  Network { ..self, is_retracted: schedule.blocked(turn) }
}

// As this turn begins, the record leads to the turn's source.
spec fn Network.reaches(self, schedule: Schedule, turn: Int, node: Size) -> Bool {
  0 <= turn < schedule.order.size
    and walk.leads(@cites, schedule.blocked(turn), node, schedule.order[turn])
}

spec fn Network.is_first(self, schedule: Schedule, turn: Int, node: Size) -> Bool {
  @reaches(schedule, turn, node) and every each in 0..turn { not @reaches(schedule, each, node) }
}

// These are the record's origins as the turn begins.
spec fn Network.are_origins(
  self,
  nodes: [Size],
  schedule: Schedule,
  turn: Int,
  node: Size,
) -> Bool {
  walk.has_no_repeats(nodes) and every origin: Size {
    nodes.has(origin)
      == (@is_kind(origin, :origin) and walk.leads(@cites, schedule.blocked(turn), node, origin))
  }
}

spec fn Network.is_exact_at(self, impact: Impact, schedule: Schedule, turn: Int) -> Bool {
  opaque
  is_exact(impact, @at(schedule, turn), @at(schedule, turn + 1))
}

// `impacts` is `before` with the claim's impact added, if it has one in this turn.
spec fn Network.adds(
  self,
  impacts: [Impact],
  before: [Impact],
  schedule: Schedule,
  turn: Int,
  node: Size,
) -> Bool {
  if not @reaches(schedule, turn, node) { return identical(impacts, before) }
  impacts.size == before.size + 1
    and identical(impacts[..before.size], before)
    and impacts[before.size].claim_node == node
    and @is_exact_at(impacts[before.size], schedule, turn)
}

// These are the turn's impacts on the claims that have been searched, in any order.
spec fn Network.lists(
  self,
  impacts: [Impact],
  schedule: Schedule,
  turn: Int,
  searched: [Size],
) -> Bool {
  opaque
  impacts.all_distinct(impact => impact.claim_node)
    and (every impact in impacts { @is_exact_at(impact, schedule, turn) })
    and every node: Size {
      impacts.any(impact => impact.claim_node == node)
        == (searched.has(node) and @reaches(schedule, turn, node))
    }
}

spec fn Network.lists_all(
  self,
  impacts: [List<Impact>],
  schedule: Schedule,
  searched: [Size],
) -> Bool {
  impacts.size == schedule.order.size
    and every turn in 0..impacts.size { @lists(impacts[turn], schedule, turn, searched) }
}

// The marks are on all that's retracted as this turn begins, and on whatever cites a marked record
// that stood at first.
spec fn Network.has_met(self, is_met: [Bool], schedule: Schedule, turn: Int) -> Bool {
  is_met.size == @kinds.size
    and schedule.turns.size == @kinds.size
    and (every node in 0..is_met.size {
      if schedule.turns[node] < turn { is_met[node] }
    })
    and every from: Size {
      every to: Size {
        if @has_citation(from, to)
            and walk.is_open(is_met, from)
            and walk.is_open(@is_retracted, to) {
          walk.is_open(is_met, to)
        }
      }
    }
}

// A record with no mark led to none of the sources so far.
proof fn unmet_is_unreached(
  network: Network,
  is_met: [Bool],
  schedule: Schedule,
  turn: Int,
  node: Size,
) {
  require network.can_follow(schedule), network.has_met(is_met, schedule, turn)
  require walk.is_open(is_met, node)
  claim every each in 0..turn { not network.reaches(schedule, each, node) }

  prove every each in 0..min(turn, schedule.order.size) {
    every route: walk.Route {
      not walk.is_trail(
        network.cites,
        schedule.blocked(each),
        route.nodes,
        node,
        schedule.order[each],
      )
    }
  } by {
    if walk.is_trail(
      network.cites,
      schedule.blocked(each),
      route.nodes,
      node,
      schedule.order[each],
    ) {
      prove every i in 0..route.nodes.size { walk.is_open(is_met, route.nodes[i]) }
    }
  }
}

// The search back from a source finds the records for which this is the first turn.
proof fn meets_in_turn(
  network: Network,
  before: [Bool],
  after: [Bool],
  met: [Size],
  schedule: Schedule,
  turn: Int,
) {
  require network.can_follow(schedule), network.has_met(before, schedule, turn)
  require 0 <= turn < schedule.order.size, after.size == before.size
  require every node: Size {
    met.has(node) == walk.leads(network.cited_by, before, schedule.order[turn], node)
  }

  require every node in 0..after.size { after[node] == (before[node] or met.has(node)) }
  claim network.has_met(after, schedule, turn + 1)
  claim every node in met {
    walk.is_open(before, node) and network.is_first(schedule, turn, node)
  }

  source = schedule.order[turn]
  walk.first_link(network.cited_by, before, source, source)

  // Each of them leads to the source without passing a mark, and led to no earlier source.
  prove every node in met {
    walk.is_open(before, node) and network.is_first(schedule, turn, node)
  } by {
    walk.mirror_leads_back(network.cites, network.cited_by, before, node, source)
    walk.fewer_blocked(network.cites, before, schedule.blocked(turn), node, source)
    unmet_is_unreached(network, before, schedule, turn, node)
  }
}

// Every claim that some turn reaches has been searched.
spec fn Network.covers(self, schedule: Schedule, searched: [Size]) -> Bool {
  (every node in searched { @is_kind(node, :claim) }) and every node: Size {
    every turn in 0..schedule.order.size {
      if @is_kind(node, :claim) and @reaches(schedule, turn, node) { searched.has(node) }
    }
  }
}

proof fn all_are_searched(network: Network, is_met: [Bool], schedule: Schedule, searched: [Size]) {
  require network.can_follow(schedule), network.has_met(is_met, schedule, schedule.order.size)
  require every node: Size {
    searched.has(node) == (network.is_kind(node, :claim) and is_met[node])
  }

  claim network.covers(schedule, searched)
}

proof fn one_more_claim(
  network: Network,
  before: [List<Impact>],
  after: [List<Impact>],
  schedule: Schedule,
  searched: [Size],
  node: Size,
) {
  require network.lists_all(before, schedule, searched), not searched.has(node)
  require after.size == before.size,
    every turn in 0..after.size {
      network.adds(after[turn], before[turn], schedule, turn, node)
    }

  claim network.lists_all(after, schedule, searched + [node])
}

proof fn sorted_are_impacts(
  network: Network,
  unsorted: [Impact],
  impacts: [Impact],
  schedule: Schedule,
  turn: Int,
  searched: [Size],
) {
  require network.can_follow(schedule), network.covers(schedule, searched)
  require 0 <= turn < schedule.order.size, network.lists(unsorted, schedule, turn, searched)
  require is_permutation(impacts, unsorted), impacts.sorted((a, b) => a.claim_node < b.claim_node)
  claim are_impacts(
    impacts,
    schedule.order[turn],
    network.at(schedule, turn),
    network.at(schedule, turn + 1),
  )
}

// A claim loses the origins among what a turn cuts off.
proof fn step_is_exact(
  network: Network,
  schedule: Schedule,
  turn: Int,
  kept: [Size],
  cut_off: [Size],
  standing: [Size],
  impact: Impact,
) {
  require network.can_follow(schedule)
  require is_reach(kept, network.cites, schedule.blocked(turn + 1), impact.claim_node)
  require is_reach(kept + cut_off, network.cites, schedule.blocked(turn), impact.claim_node)
  require network.are_origins(standing, schedule, turn + 1, impact.claim_node)
  require impact.standing_count == standing.size, walk.has_no_repeats(impact.lost)
  require every node: Size {
    impact.lost.has(node) == (network.is_kind(node, :origin) and cut_off.has(node))
  }

  claim network.is_exact_at(impact, schedule, turn)

  list_has_count(network.at(schedule, turn + 1), impact.claim_node, standing)
}

// A claim that leads to the source loses those of the source's origins that it's left without.
proof fn first_is_exact(
  network: Network,
  schedule: Schedule,
  turn: Int,
  at_risk: [Size],
  standing: [Size],
  impact: Impact,
) {
  require network.can_follow(schedule), network.reaches(schedule, turn, impact.claim_node)
  require network.are_origins(at_risk, schedule, turn, schedule.order[turn])
  require network.are_origins(standing, schedule, turn + 1, impact.claim_node)
  require impact.standing_count == standing.size, walk.has_no_repeats(impact.lost)
  require every node: Size {
    impact.lost.has(node) == (at_risk.has(node) and not standing.has(node))
  }

  claim network.is_exact_at(impact, schedule, turn)

  source = schedule.order[turn]
  blocked = schedule.blocked(turn)
  list_has_count(network.at(schedule, turn + 1), impact.claim_node, standing)
  prove every origin in at_risk {
    walk.leads(network.cites, blocked, impact.claim_node, origin)
  } by {
    walk.trails_join(network.cites, blocked, impact.claim_node, source, origin)
  }

  prove every origin: Size {
    if walk.leads(network.cites, blocked, impact.claim_node, origin)
        and not walk.leads(network.cites, schedule.blocked(turn + 1), impact.claim_node, origin) {
      walk.leads(network.cites, blocked, source, origin)
    }
  } by {
    walk.blocking_cuts_through(network.cites, blocked, source, impact.claim_node, origin)
  }
}
