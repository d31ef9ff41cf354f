// Lemmas that carry facts about numbered records over to their ids.

part of evidence

// A count is 0 just when no origin is left.
proof fn count_shows_support(graph: Graph, id: Str) {
  claim (graph.origin_count(id) > 0) == any origin: Text { graph.supports(origin, id) }

  if graph.descriptions.position(id) is some(node) {
    network.count_shows_support(graph.network, node)
    prove every origin: Size {
      if graph.network.supports(origin, node) {
        graph.supports(graph.descriptions.key_at(origin), id)
      }
    }
  }
}

proof fn nothing_lost_keeps_origins(graph: Graph, earlier: Graph, impact: network.Impact) {
  require identical(graph.descriptions, earlier.descriptions),
    impact.claim_node < graph.descriptions.size
  require network.is_exact(impact, earlier.network, graph.network)
  require every origin: Size {
    if graph.network.supports(origin, impact.claim_node) {
      earlier.network.supports(origin, impact.claim_node)
    }
  }

  claim impact.lost.is_empty()
    == graph.keeps_origins(graph.descriptions.key_at(impact.claim_node), earlier)

  id = graph.descriptions.key_at(impact.claim_node)
  if impact.lost.first() is some(node) {
    origin = graph.descriptions.key_at(node)
    prove earlier.supports(origin, id) and not graph.supports(origin, id)
  }
}

// These are the ids of the impacts' claims.
spec fn are_named(graph: Graph, impacts: [network.Impact], ids: [Text]) -> Bool {
  ids.size == impacts.size
    and every i in 0..ids.size { graph.place(ids[i]) == impacts[i].claim_node }
}

// Splitting the impacts in two keeps their order, and puts no claim on both sides.
proof fn lists_are_ordered(
  graph: Graph,
  impacts: [network.Impact],
  affected: [Text],
  unharmed: [Text],
) {
  require network.are_ascending(impacts.map(impact => impact.claim_node))
  require are_named(graph, impacts.filter(impact => not impact.lost.is_empty()), affected)
  require are_named(graph, impacts.filter(impact => impact.lost.is_empty()), unharmed)
  claim graph.are_in_order(affected) and graph.are_in_order(unharmed)
  claim are_distinct(affected + unharmed)
}

proof fn trail_gives_support(graph: Graph, trail: Trail, id: Str) {
  require graph.is_trail(trail, id)
  claim graph.supports(trail.origin, id)

  nodes = trail.ids.map(step => Size(graph.place(step)))
  walk.trail_leads(
    graph.network.cites,
    graph.network.is_retracted,
    walk.Route { nodes },
    nodes[0],
    nodes[nodes.size - 1],
  )
}

proof fn other_trails_survive(graph: Graph, earlier: Graph, source: Str) {
  require graph.only_retracts(source, earlier)
  claim graph.keeps_other_trails(source, earlier)

  prove every trail: Trail {
    every id: Text {
      if earlier.is_trail(trail, id) and not trail.ids.has(source) {
        graph.is_trail(trail, id) and graph.supports(trail.origin, id)
      }
    }
  } by {
    trail_gives_support(graph, trail, id)
  }
}

// The graph is the earlier one, with the source marked as retracted.
spec fn is_marked(graph: Graph, earlier: Graph, source: Str) -> Bool {
  identical(graph.descriptions, earlier.descriptions)
    and graph.has(source)
    and graph.network.is_marked(graph.place(source), earlier.network)
}

// Marking the source is all that it takes to keep a retraction's promises.
proof fn mark_is_enough(graph: Graph, earlier: Graph, source: Str) {
  require is_marked(graph, earlier, source)
  claim graph.is_after(source, earlier)

  other_trails_survive(graph, earlier, source)
}

// Nothing gains support, and no claim loses any without an impact that says so.
proof fn losses_are_listed(graph: Graph, earlier: Graph, source: Str, impacts: [network.Impact]) {
  require is_marked(graph, earlier, source)
  require network.are_impacts(impacts, graph.place(source), earlier.network, graph.network)
  claim every node: Size {
    every origin: Size {
      if graph.network.supports(origin, node) { earlier.network.supports(origin, node) }
    }
  }

  claim every node: Size {
    every origin: Size {
      if graph.network.is_kind(node, :claim)
          and earlier.network.supports(origin, node)
          and not graph.network.supports(origin, node) {
        impacts.any(impact => impact.claim_node == node and impact.lost.has(origin))
      }
    }
  } by {
    walk.blocking_cuts_through(
      graph.network.cites,
      earlier.network.is_retracted,
      graph.place(source),
      node,
      origin,
    )
  }
}

// These are the records' numbers.
spec fn Graph.are_numbers(self, nodes: [Size], ids: [Text]) -> Bool {
  nodes.size == ids.size and every i in 0..ids.size { @place(ids[i]) == nodes[i] }
}

// The loss is the impact, with ids for its numbers.
spec fn Graph.names_loss(self, loss: Loss, impact: network.Impact) -> Bool {
  @place(loss.claim_id) == impact.claim_node
    and @are_numbers(impact.lost, loss.lost)
    and loss.standing_count == impact.standing_count
}

// The retraction has a loss for each impact that lost something, and an id for each of the others.
spec fn Graph.names(self, retraction: Retraction, impacts: [network.Impact]) -> Bool {
  harmed = impacts.filter(impact => not impact.lost.is_empty())
  retraction.affected.size == harmed.size
    and (every i in 0..harmed.size { @names_loss(retraction.affected[i], harmed[i]) })
    and are_named(self, impacts.filter(impact => impact.lost.is_empty()), retraction.unharmed)
}

// The retractions name the impacts of the first turns.
spec fn Graph.names_each(self, retractions: [Retraction], impacts: [List<network.Impact>]) -> Bool {
  retractions.size <= impacts.size
    and every turn in 0..retractions.size { @names(retractions[turn], impacts[turn]) }
}

// A loss has just the origins that its claim lost, and counts those that are left.
proof fn loss_is_exact(graph: Graph, earlier: Graph, loss: Loss, impact: network.Impact) {
  require identical(graph.descriptions, earlier.descriptions), graph.names_loss(loss, impact)
  require graph.network.is_kind(impact.claim_node, :claim)
  require network.is_exact(impact, earlier.network, graph.network)
  claim tells_loss(loss, earlier, graph)

  count_shows_support(graph, loss.claim_id)
  prove every i in 0..loss.lost.size {
    earlier.supports(loss.lost[i], loss.claim_id)
      and not graph.supports(loss.lost[i], loss.claim_id)
  } by {
    prove impact.lost.has(impact.lost[i])
  }
}

spec fn tells_loss(loss: Loss, earlier: Graph, later: Graph) -> Bool {
  later.is_kind(loss.claim_id, :claim)
    and are_distinct(loss.lost)
    and loss.standing_count == later.origin_count(loss.claim_id)
    and (loss.standing_count > 0) == (any origin: Text { later.supports(origin, loss.claim_id) })
    and every origin: Text {
      loss.lost.has(origin)
        == (earlier.supports(origin, loss.claim_id) and not later.supports(origin, loss.claim_id))
    }
}

// What's exact of numbered records is still exact when they're named.
proof fn named_is_exact(
  graph: Graph,
  earlier: Graph,
  source: Str,
  impacts: [network.Impact],
  retraction: Retraction,
) {
  require is_marked(graph, earlier, source), graph.names(retraction, impacts)
  require network.are_impacts(impacts, graph.place(source), earlier.network, graph.network)
  claim retraction.is_exact(source, earlier, graph)

  affected = retraction.affected
  unharmed = retraction.unharmed
  harmed = impacts.filter(impact => not impact.lost.is_empty())
  losses_are_listed(graph, earlier, source, impacts)

  // Each loss is true, and no impact that lost something is left out.
  prove every i in 0..affected.size {
    tells_loss(affected[i], earlier, graph) and not affected[i].lost.is_empty()
  } by {
    prove impacts.has(harmed[i])
    loss_is_exact(graph, earlier, affected[i], harmed[i])
  }

  prove every impact in harmed {
    affected.any(loss => graph.place(loss.claim_id) == impact.claim_node)
  }

  prove retraction.has_just_losses(earlier, graph)
  prove retraction.has_true_counts(graph)

  // The others are the claims that kept their origins.
  prove every impact in impacts {
    impact.lost.is_empty()
      == graph.keeps_origins(graph.descriptions.key_at(impact.claim_node), earlier)
  } by {
    nothing_lost_keeps_origins(graph, earlier, impact)
  }

  spared = impacts.filter(impact => impact.lost.is_empty())
  prove every id: Text {
    unharmed.has(id) == spared.any(impact => impact.claim_node == graph.place(id))
  }

  prove retraction.has_just_unharmed(source, earlier, graph)
  lists_are_ordered(graph, impacts, affected.map(loss => loss.claim_id), unharmed)
  prove retraction.is_in_order(graph)
}

// A turn retracts its own source and nothing else, so its named impacts are exact.
proof fn turn_is_exact(
  start: Graph,
  sources: [Text],
  nodes: [Size],
  turn: Int,
  impacts: [network.Impact],
  retraction: Retraction,
) {
  require 0 <= turn < sources.size, start.can_retract(sources[turn])
  require start.are_numbers(nodes, sources), start.names(retraction, impacts)
  require network.are_impacts(
    impacts,
    nodes[turn],
    start.network.without(nodes[..turn]),
    start.network.without(nodes[..turn + 1]),
  )

  spec earlier = start.without(sources[..turn])
  spec later = start.without(sources[..turn + 1])
  claim retraction.is_exact(sources[turn], earlier, later)
    and later.is_after(sources[turn], earlier)

  prove sources[..turn].map(id => Size(start.place(id))) == nodes[..turn]
  prove sources[..turn + 1].map(id => Size(start.place(id))) == nodes[..turn + 1]
  mark_is_enough(later, earlier, sources[turn])
  prove later.names(retraction, impacts)
  named_is_exact(later, earlier, sources[turn], impacts, retraction)
}

// The named impacts of each turn are exact, on the graph that the earlier turns left.
proof fn turns_are_exact(
  graph: Graph,
  start: Graph,
  sources: [Text],
  nodes: [Size],
  impacts: [List<network.Impact>],
  retractions: [Retraction],
) {
  require identical(graph, Graph { ..start, network: start.network.without(nodes) })
  require start.are_numbers(nodes, sources), every source in sources { start.can_retract(source) }
  require start.network.are_impacts_in_turn(impacts, nodes)
  require retractions.size == sources.size, graph.names_each(retractions, impacts)
  claim identical(graph, start.without(sources))
  claim every turn, source in sources {
    earlier = start.without(sources[..turn])
    later = start.without(sources[..turn + 1])
    retractions[turn].is_exact(source, earlier, later) and later.is_after(source, earlier)
  }

  prove sources.map(id => Size(start.place(id))) == nodes
  prove every turn, source in sources {
    earlier = start.without(sources[..turn])
    later = start.without(sources[..turn + 1])
    retractions[turn].is_exact(source, earlier, later) and later.is_after(source, earlier)
  } by {
    prove start.names(retractions[turn], impacts[turn])
    turn_is_exact(start, sources, nodes, turn, impacts[turn], retractions[turn])
  }
}
