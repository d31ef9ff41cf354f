// Lemmas that carry facts about numbered records over to their ids.

part of evidence

// A count is 0 just when no origin is left.
proof fn count_shows_support(graph: Graph, id: Str) {
  claim (graph.origin_count(id) > 0) == any origin: Text { graph.supports(origin, id) }

  if graph.descriptions.position(id) is some(node) {
    network.count_shows_support(graph.network, node)
    prove every origin: Size {
      if graph.network.supports(origin, node) {
        graph.supports(graph.descriptions.key_at(origin), id)
      }
    }
  }
}

proof fn nothing_lost_keeps_origins(graph: Graph, earlier: Graph, impact: network.Impact) {
  require identical(graph.descriptions, earlier.descriptions),
    impact.claim_node < graph.descriptions.size
  require network.is_exact(impact, earlier.network, graph.network)
  require every origin: Size {
    if graph.network.supports(origin, impact.claim_node) {
      earlier.network.supports(origin, impact.claim_node)
    }
  }

  claim impact.lost.is_empty()
    == graph.keeps_origins(graph.descriptions.key_at(impact.claim_node), earlier)

  id = graph.descriptions.key_at(impact.claim_node)
  if impact.lost.first() is some(node) {
    origin = graph.descriptions.key_at(node)
    prove earlier.supports(origin, id) and not graph.supports(origin, id)
  }
}

// These are the ids of the impacts' claims.
spec fn are_named(graph: Graph, impacts: [network.Impact], ids: [Text]) -> Bool {
  ids.size == impacts.size
    and every i in 0..ids.size { graph.place(ids[i]) == impacts[i].claim_node }
}

// Splitting the impacts in two keeps their order, and puts no claim on both sides.
proof fn lists_are_ordered(
  graph: Graph,
  impacts: [network.Impact],
  affected: [Text],
  unharmed: [Text],
) {
  require network.are_ascending(impacts.map(impact => impact.claim_node))
  require are_named(graph, impacts.filter(impact => not impact.lost.is_empty()), affected)
  require are_named(graph, impacts.filter(impact => impact.lost.is_empty()), unharmed)
  claim graph.are_in_order(affected) and graph.are_in_order(unharmed)
  claim are_distinct(affected + unharmed)
}

proof fn trail_gives_support(graph: Graph, trail: Trail, id: Str) {
  require graph.is_trail(trail, id)
  claim graph.supports(trail.origin, id)

  nodes = trail.ids.map(step => Size(graph.place(step)))
  walk.trail_leads(
    graph.network.cites,
    graph.network.is_retracted,
    walk.Route { nodes },
    nodes[0],
    nodes[nodes.size - 1],
  )
}

proof fn other_trails_survive(graph: Graph, earlier: Graph, source: Str) {
  require graph.only_retracts(source, earlier)
  claim graph.keeps_other_trails(source, earlier)

  prove every trail: Trail {
    every id: Text {
      if earlier.is_trail(trail, id) and not trail.ids.has(source) {
        graph.is_trail(trail, id) and graph.supports(trail.origin, id)
      }
    }
  } by {
    trail_gives_support(graph, trail, id)
  }
}

// The graph is the earlier one, with the source marked as retracted.
spec fn is_marked(graph: Graph, earlier: Graph, source: Str) -> Bool {
  identical(graph.descriptions, earlier.descriptions)
    and graph.has(source)
    and graph.network.kinds == earlier.network.kinds
    and graph.network.cites == earlier.network.cites
    and graph.network.is_retracted
      == earlier.network.is_retracted.with_item_at(graph.place(source), true)
}

proof fn support_is_withdrawn(graph: Graph, earlier: Graph, source: Str) {
  require is_marked(graph, earlier, source)
  claim graph.only_withdraws(source, earlier)

  prove every node: Size {
    every origin: Size {
      if graph.network.supports(origin, node) {
        earlier.network.supports(origin, node) and origin != graph.place(source)
      }
    }
  } by {
    walk.blocking_adds_nothing(
      graph.network.cites,
      earlier.network.is_retracted,
      graph.place(source),
      node,
      origin,
    )
  }
}

proof fn losses_were_foretold(graph: Graph, earlier: Graph, source: Str) {
  require is_marked(graph, earlier, source)
  claim graph.loses_as_foretold(source, earlier)
}

// Nothing gains support, and no claim loses any without an impact that says so.
proof fn losses_are_listed(graph: Graph, earlier: Graph, source: Str, impacts: [network.Impact]) {
  require is_marked(graph, earlier, source)
  require network.are_impacts(impacts, graph.place(source), earlier.network, graph.network)
  claim every node: Size {
    every origin: Size {
      if graph.network.supports(origin, node) { earlier.network.supports(origin, node) }
    }
  }

  claim every node: Size {
    every origin: Size {
      if graph.network.is_kind(node, :claim)
          and earlier.network.supports(origin, node)
          and not graph.network.supports(origin, node) {
        impacts.any(impact => impact.claim_node == node and impact.lost.has(origin))
      }
    }
  } by {
    walk.blocking_cuts_through(
      graph.network.cites,
      earlier.network.is_retracted,
      graph.place(source),
      node,
      origin,
    )
  }
}

// Each turn retracts its own source, and nothing else.
proof fn one_more_turn(graph: Graph, sources: [Text], turn: Int) {
  require 0 <= turn < sources.size,
    graph.has(sources[turn]),
    not graph.is_kind(sources[turn], :claim)
  claim is_marked(graph.without(sources[..turn + 1]), graph.without(sources[..turn]), sources[turn])
  claim graph.without(sources[..turn + 1]).is_after(sources[turn], graph.without(sources[..turn]))

  source = sources[turn]
  earlier = graph.without(sources[..turn])
  later = graph.without(sources[..turn + 1])
  prove sources[..turn + 1].map(id => Size(graph.place(id)))
    == sources[..turn].map(id => Size(graph.place(id))) + [Size(graph.place(source))]
  prove is_marked(later, earlier, source)
  other_trails_survive(later, earlier, source)
  support_is_withdrawn(later, earlier, source)
  losses_were_foretold(later, earlier, source)
}
