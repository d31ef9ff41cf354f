// Lemmas that carry facts about a claim's region over to the ids in its explanation.

part of evidence

// The region is the one behind some record of this graph.
spec fn Graph.has_region(self, region: Region) -> Bool {
  region.is_behind(@network.cites, @network.is_retracted, region.nodes.key_at(0))
}

// The id of a region's node.
spec fn Graph.name(self, region: Region, node: Int) -> Text {
  if 0 <= node < region.nodes.size and region.nodes.key_at(node) < @descriptions.size {
    @descriptions.key_at(region.nodes.key_at(node))
  } else {
    ""
  }
}

spec fn Graph.are_names(self, region: Region, nodes: [Size], ids: [Text]) -> Bool {
  ids.size == nodes.size and every i in 0..ids.size {
    nodes[i] < region.nodes.size and @descriptions.position(ids[i]) == region.nodes.key_at(nodes[i])
  }
}

spec fn Graph.are_origins_in(self, region: Region, node: Size, origins: [Size]) -> Bool {
  node < region.nodes.size and walk.has_no_repeats(origins) and every origin: Size {
    origins.has(origin)
      == (origin < region.nodes.size
        and @network.is_kind(region.nodes.key_at(origin), :origin)
        and walk.leads(region.links, region.is_blocked, node, origin))
  }
}

spec fn Graph.is_reliance(self, region: Region, found: Reliance) -> Bool {
  @are_origins_in(region, 0, found.origins)
    and reliance.are_given(found.given, region, found.origins)
    and reliance.are_lost(found.lost, region, found.origins)
}

proof fn given_are_origins(graph: Graph, region: Region, found: Reliance, cited: Size) {
  require graph.is_reliance(region, found), region.links[0].has(cited)
  claim graph.are_origins_in(region, cited, found.given[cited])

  prove every origin: Size {
    if walk.leads(region.links, region.is_blocked, cited, origin) {
      walk.leads(region.links, region.is_blocked, 0, origin)
    }
  } by {
    walk.one_link_before(region.links, region.is_blocked, 0, cited, origin)
  }
}

proof fn origins_are_named(graph: Graph, region: Region, node: Size, origins: [Size], ids: [Text]) {
  require graph.has_region(region), graph.are_origins_in(region, node, origins)
  require graph.are_names(region, origins, ids)
  claim graph.are_origins(ids, graph.name(region, node))

  prove every origin: Text {
    ids.has(origin) == graph.supports(origin, graph.name(region, node))
  } by {
    if graph.descriptions.position(origin) is some(target) {
      same_trails(region, graph.network.cites, graph.network.is_retracted, node, target)
    }
  }
}

proof fn citations_are_named(graph: Graph, region: Region, citations: [Citation]) {
  require graph.has_region(region), citations.size == region.links[0].size
  require every i in 0..citations.size {
    citations[i].source() == graph.name(region, region.links[0][i])
  }

  claim every source: Text {
    citations.any(citation => citation.source() == source)
      == graph.has_citation(graph.name(region, 0), source)
  }
}

proof fn citation_gives_its_own(graph: Graph, citation: Citation, source: Str, origin: Str) {
  require graph.bears_out(citation), citation.source() == source
  claim citation.gives(origin) == graph.supports(origin, source)

  if graph.descriptions.position(source) is some(from)
      and graph.descriptions.position(origin) is some(to) {
    walk.first_link(graph.network.cites, graph.network.is_retracted, from, to)
  }
}

proof fn citations_give_all(graph: Graph, id: Str, citations: [Citation]) {
  require graph.is_kind(id, :claim), every citation in citations { graph.bears_out(citation) }
  require every source: Text {
    citations.any(citation => citation.source() == source) == graph.has_citation(id, source)
  }

  claim every origin: Text {
    citations.any(citation => citation.gives(origin)) == graph.supports(origin, id)
  } by {
    if graph.descriptions.position(id) is some(from)
        and graph.descriptions.position(origin) is some(to) {
      walk.first_link(graph.network.cites, graph.network.is_retracted, from, to)
      prove every via in graph.network.cites[from] {
        graph.has_citation(id, graph.descriptions.key_at(via))
      }
    }

    prove every citation in citations {
      citation.gives(origin) == graph.supports(origin, citation.source())
        and graph.has_citation(id, citation.source())
    } by {
      citation_gives_its_own(graph, citation, citation.source(), origin)
    }
  }
}

proof fn lost_is_exact(graph: Graph, region: Region, found: Reliance, source: Str, origin: Str) {
  require graph.has_region(region), graph.is_reliance(region, found)
  claim graph.would_lose(graph.name(region, 0), origin, source)
    == (graph.descriptions.position(source) is some(node)
      and region.nodes.position(node) is some(cut)
      and graph.descriptions.position(origin) is some(target)
      and region.nodes.position(target) is some(to)
      and found.lost[cut].has(to))

  if graph.descriptions.position(source) is some(node)
      and graph.descriptions.position(origin) is some(target) {
    same_cuts(region, graph.network.cites, graph.network.is_retracted, node, target)
  }
}

proof fn lost_are_named(graph: Graph, region: Region, found: Reliance, node: Size, ids: [Text]) {
  require graph.has_region(region), graph.is_reliance(region, found), node < region.nodes.size
  require graph.are_names(region, found.lost[node], ids)
  claim are_distinct(ids)
  claim every origin: Text {
    ids.has(origin) == graph.would_lose(graph.name(region, 0), origin, graph.name(region, node))
  } by {
    lost_is_exact(graph, region, found, graph.name(region, node), origin)
  }
}

// Each of the first `count` nodes that's a weak point is listed.
spec fn Graph.has_first_points(
  self,
  region: Region,
  found: Reliance,
  points: [WeakPoint],
  count: Int,
) -> Bool {
  every node in 0..min(count, found.lost.size) {
    if not found.lost[node].is_empty() and @is_kind(@name(region, node), :report) {
      points.any(point => point.report_id == @name(region, node))
    }
  }
}

proof fn no_point_is_missed(graph: Graph, region: Region, found: Reliance, points: [WeakPoint]) {
  require graph.has_region(region), graph.is_reliance(region, found)
  require graph.has_first_points(region, found, points, region.nodes.size)
  claim graph.has_every_weak_point(points, graph.name(region, 0))

  prove every report: Text {
    every origin: Text {
      if graph.is_kind(report, :report)
          and graph.would_lose(graph.name(region, 0), origin, report) {
        points.any(point => point.report_id == report)
      }
    }
  } by {
    lost_is_exact(graph, region, found, report, origin)
  }
}

// The claim cites nothing, or has an origin.
spec fn Graph.needs_no_dead_end(self, region: Region) -> Bool {
  region.links[0].is_empty() or any origin: Text { @supports(origin, @name(region, 0)) }
}

proof fn end_is_dead_or_harmless(graph: Graph, region: Region, end: Size) {
  require graph.has_region(region), end < region.nodes.size, ends.is_in_end(region.back_links, end)
  claim region.is_blocked[end]
    or graph.is_kind(graph.name(region, end), :report)
    or graph.needs_no_dead_end(region)

  node = region.nodes.key_at(end)
  if graph.network.kinds[node] == :claim {
    // Nothing cites a claim, so this is the one that's explained, and nothing leads back to it.
    walk.last_link(graph.network.cites, graph.network.is_retracted, region.nodes.key_at(0), node)
    if region.links[end].first() is some(cited) {
      open = ends.unblocked(region.back_links)
      walk.trail_leads(region.back_links, open, walk.Route { nodes: [cited, end] }, cited, end)
      prove every from: Size { not walk.is_link(region.links, from, end) } by {
        same_links(graph, region, from, node)
      }
    }
  } else if graph.network.kinds[node] == :origin and not region.is_blocked[end] {
    // A standing origin is no dead end, since it supports the claim.
    prove graph.supports(graph.name(region, end), graph.name(region, 0))
  }
}

// A region has just the citations of its standing records.
proof fn same_links(graph: Graph, region: Region, from: Size, target: Size) {
  require graph.has_region(region)
  claim (region.nodes.position(target) is some(to) and walk.is_link(region.links, from, to))
    == (walk.is_open(region.is_blocked, from)
      and graph.network.has_citation(region.nodes.key_at(from), target))
}

// These are the ids of the nodes, in any order.
spec fn Graph.are_names_of_set(self, region: Region, nodes: [Size], ids: [Text]) -> Bool {
  every id: Text {
    ids.has(id)
      == (@descriptions.position(id) is some(outer)
        and region.nodes.position(outer) is some(node)
        and nodes.has(node))
  }
}

proof fn citers_are_named(graph: Graph, region: Region, end: Size, ids: [Text]) {
  require graph.has_region(region), end < region.nodes.size, region.is_blocked[end]
  require graph.are_names_of_set(region, region.back_links[end], ids)
  claim graph.are_citers(ids, graph.name(region, end), graph.name(region, 0))

  prove every citer: Text {
    ids.has(citer)
      == (graph.leads_to(graph.name(region, 0), citer)
        and graph.has_citation(citer, graph.name(region, end)))
  } by {
    if graph.descriptions.position(citer) is some(outer) {
      same_trails(region, graph.network.cites, graph.network.is_retracted, 0, outer)
      if region.nodes.position(outer) is some(from) {
        same_links(graph, region, from, region.nodes.key_at(end))
      }
    }
  }

  prove every from: Size {
    if walk.leads(graph.network.cites, graph.network.is_retracted, region.nodes.key_at(0), from)
        and graph.network.has_citation(from, region.nodes.key_at(end)) {
      ids.has(graph.descriptions.key_at(from))
    }
  }
}

proof fn circle_is_named(graph: Graph, region: Region, end: Size, group: [Size], ids: [Text]) {
  require graph.has_region(region),
    walk.is_open(region.is_blocked, end),
    not region.links[end].is_empty()
  require ends.is_in_end(region.back_links, end), graph.is_kind(graph.name(region, end), :report)
  require every node: Size {
    group.has(node) == walk.leads(region.links, region.is_blocked, end, node)
  }

  require graph.are_names_of_set(region, group, ids)
  claim graph.is_closed_circle(ids, graph.name(region, 0))

  ends.end_is_closed(region.links, region.back_links, region.is_blocked, end, group)
  prove ids.has(graph.name(region, end)) by {
    walk.first_link(region.links, region.is_blocked, end, end)
  }

  prove every node in group {
    walk.is_open(region.is_blocked, node) and not region.links[node].is_empty()
  } by {
    walk.first_link(region.links, region.is_blocked, node, end)
  }

  prove every from in group {
    every to in group {
      graph.leads_to(graph.name(region, from), graph.name(region, to))
    }
  } by {
    same_trails(
      region,
      graph.network.cites,
      graph.network.is_retracted,
      from,
      region.nodes.key_at(to),
    )
  }

  prove every node in group {
    graph.has_citation(graph.name(region, node), graph.name(region, region.links[node][0]))
      and graph.is_kind(graph.name(region, node), :report)
  } by {
    walk.last_link(
      graph.network.cites,
      graph.network.is_retracted,
      region.nodes.key_at(end),
      region.nodes.key_at(node),
    )
  }

  prove every node in group {
    every source: Text {
      if graph.has_citation(graph.name(region, node), source) { ids.has(source) }
    }
  } by {
    same_links(graph, region, node, graph.place(source))
  }
}
