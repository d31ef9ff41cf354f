// Explains what a claim's support hangs on.

part of evidence

// A source that a claim cites directly: a standing report with all of its standing origins, a
// standing origin, or a retracted source of either kind.
pub type Citation = report(id: Text, origins: List<Text>) | firsthand(Text) | retracted(Text)

// A standing report whose retraction alone would cost a claim some origins, and the number that
// would be left.
pub data WeakPoint { report_id: Text, lost: List<Text>, standing_count: Size }

// Where a claim's standing trails stop short of a standing origin: at a retracted source, at a
// report that cites nothing, or in a circle of reports that cite only each other. `cited_by` has
// only the claim and the reports that it has a standing trail to. Each list is in the order added.
pub type DeadEnd =
  | retracted(id: Text, cited_by: List<Text>)
  | cites_nothing(Text)
  | circle(List<Text>)

// `origins` is what `Graph.origins` gives for the claim, and every other list of origins is in that
// order. `citations` is in the order first cited. `weak_points` has those that cost the most
// origins first, and then the nearest. `dead_ends` is in the order that their first ids were added.
pub data Explanation {
  origins: List<Text>,
  citations: List<Citation>,
  weak_points: List<WeakPoint>,
  dead_ends: List<DeadEnd>,
}

pub spec fn Citation.source(self) -> Text {
  match self {
    :report(id, _) | :firsthand(id) | :retracted(id) => id
  }
}

pub spec fn Citation.gives(self, origin: Str) -> Bool {
  match self {
    :report(_, origins) => origins.has(origin)
    :firsthand(id) => id == origin
    :retracted(_) => false
  }
}

// All that the citation says of its source is true.
pub spec fn Graph.bears_out(self, citation: Citation) -> Bool {
  match citation {
    :report(id, origins) => @is_kind(id, :report) and @is_standing(id) and @are_origins(origins, id)
    :firsthand(id) => @is_kind(id, :origin) and @is_standing(id)
    :retracted(id) => @has(id) and not @is_standing(id)
  }
}

// These are just the origins that stand behind the record, each once.
pub spec fn Graph.are_origins(self, origins: [Text], id: Str) -> Bool {
  are_distinct(origins) and every origin: Text { origins.has(origin) == @supports(origin, id) }
}

// The origin stands behind the record, and wouldn't if this source were retracted.
pub spec fn Graph.would_lose(self, id: Str, origin: Str, source: Str) -> Bool {
  @descriptions.position(id) is some(from)
    and @descriptions.position(origin) is some(to)
    and @descriptions.position(source) is some(node)
    and @network.is_kind(to, :origin)
    and walk.cuts_off(@network.cites, @network.is_retracted, node, from, to)
}

// It's a report whose retraction would cost the record just these origins, and there are some.
pub spec fn Graph.is_weak_point(self, point: WeakPoint, id: Str) -> Bool {
  @is_kind(point.report_id, :report)
    and not point.lost.is_empty()
    and are_distinct(point.lost)
    and every origin: Text {
      point.lost.has(origin) == @would_lose(id, origin, point.report_id)
    }
}

pub spec fn Graph.has_every_weak_point(self, points: [WeakPoint], id: Str) -> Bool {
  every report: Text {
    every origin: Text {
      if @is_kind(report, :report) and @would_lose(id, origin, report) {
        points.any(point => point.report_id == report)
      }
    }
  }
}

// All that the dead end says is true, and the record's standing trails do get there.
pub spec fn Graph.is_dead_end(self, dead_end: DeadEnd, id: Str) -> Bool {
  match dead_end {
    :retracted(source, cited_by) => not @is_standing(source) and @are_citers(cited_by, source, id)
    :cites_nothing(report) => @is_kind(report, :report)
      and @leads_to(id, report)
      and every source: Text { not @has_citation(report, source) }
    :circle(members) => @is_closed_circle(members, id)
  }
}

// These are just the records that cite the source, among those that `id` leads to, and there are
// some.
pub spec fn Graph.are_citers(self, citers: [Text], source: Str, id: Str) -> Bool {
  not citers.is_empty() and every citer: Text {
    citers.has(citer) == (@leads_to(id, citer) and @has_citation(citer, source))
  }
}

pub spec fn Graph.is_closed_circle(self, members: [Text], id: Str) -> Bool {
  not members.is_empty() and every member in members {
    @is_kind(member, :report)
      and @leads_to(id, member)
      and (every other in members { @leads_to(member, other) })
      and (any source: Text { @has_citation(member, source) })
      and (every source: Text {
        if @has_citation(member, source) { members.has(source) }
      })
  }
}

// Says what a claim's support hangs on. It takes one search for each of the claim's origins.
pub fn Graph.explain(self, id: Str) -> Explanation fails Problem {
  claim terminates
  claim never panics
  claim succeeds == @is_kind(id, :claim)
  claim if succeeds { @are_origins(result.origins, id) }

  // Just the sources that the claim cites are listed, and truly.
  claim if succeeds {
    every source: Text {
      result.citations.any(citation => citation.source() == source) == @has_citation(id, source)
    }
  }

  claim if succeeds {
    every citation in result.citations { @bears_out(citation) }
  }

  // The origins under the citations are together just those that count.
  claim if succeeds {
    every origin: Text {
      result.citations.any(citation => citation.gives(origin)) == @supports(origin, id)
    }
  }

  // A report is a weak point exactly when retracting it alone would cost the claim an origin.
  claim if succeeds {
    every point in result.weak_points {
      @is_weak_point(point, id) and point.standing_count == result.origins.size - point.lost.size
    }
  }

  claim if succeeds { @has_every_weak_point(result.weak_points, id) }

  // Each dead end is real, and a claim with no origin always shows why.
  claim if succeeds {
    every dead_end in result.dead_ends { @is_dead_end(dead_end, id) }
  }

  claim if succeeds and result.origins.is_empty() {
    result.citations.is_empty() or not result.dead_ends.is_empty()
  }

  node = @number(id)
  if @network.kinds[node] != :claim { fail :not_a_claim(id) }
  region = Region.behind(@network.cites, @network.is_retracted, node)
  reliance = Reliance.of(region, region.nodes.keys().map(each => @network.kinds[each] == :origin))
  prove @has_region(region) and @is_reliance(region, reliance)
  prove @name(region, 0) == id
  origins = @ids_in(region, reliance.origins)
  citations = @citations(region, reliance)
  proof origins_are_named(self, region, 0, reliance.origins, origins)
  proof citations_are_named(self, region, citations)
  proof citations_give_all(self, id, citations)
  Explanation {
    origins,
    citations,
    weak_points: @weak_points(region, reliance),
    dead_ends: @dead_ends(region),
  }
}

fn Graph.citations(self, region: Region, reliance: Reliance) -> List<Citation> {
  proved require @has_region(region) and @is_reliance(region, reliance)
  claim result.size == region.links[0].size
  claim every i in 0..result.size {
    @bears_out(result[i]) and result[i].source() == @name(region, region.links[0][i])
  }

  prove every cited in region.links[0] {
    @are_origins_in(region, cited, reliance.given[cited])
  } by {
    given_are_origins(self, region, reliance, cited)
  }

  region.links[0].map(cited => @citation(region, cited, reliance.given[cited]))
}

fn Graph.citation(self, region: Region, node: Size, origins: [Size]) -> Citation {
  proved require @has_region(region) and @are_origins_in(region, node, origins)
  proved require region.links[0].has(node)
  claim @bears_out(result) and result.source() == @name(region, node)

  id = @id_in(region, node)
  if region.is_blocked[node] { return :retracted(id) }
  if @kind_in(region, node) == :origin { return :firsthand(id) }
  ids = @ids_in(region, origins)
  proof origins_are_named(self, region, node, origins, ids)
  :report(id, ids)
}

fn Graph.weak_points(self, region: Region, reliance: Reliance) -> List<WeakPoint> {
  proved require @has_region(region) and @is_reliance(region, reliance)
  claim every point in result {
    @is_weak_point(point, @name(region, 0))
      and point.standing_count == reliance.origins.size - point.lost.size
  }

  claim @has_every_weak_point(result, @name(region, 0))

  var points = List<WeakPoint>()
  for node, lost in reliance.lost {
    invariant @has_first_points(region, reliance, points, node)

    if lost.is_empty() or @kind_in(region, node) != :report { continue }
    ids = @ids_in(region, lost)
    proof lost_are_named(self, region, reliance, node, ids)
    points.push(WeakPoint {
      report_id: @id_in(region, node),
      lost: ids,
      standing_count: reliance.origins.size - lost.size,
    })
  }

  // The sort is stable, and a region is numbered nearest first.
  points.sort_by(point => point.standing_count)
  proof no_point_is_missed(self, region, reliance, points)
  points
}

fn Graph.dead_ends(self, region: Region) -> List<DeadEnd> {
  proved require @has_region(region) and @is_kind(@name(region, 0), :claim)
  claim every dead_end in result { @is_dead_end(dead_end, @name(region, 0)) }
  claim if result.is_empty() { @needs_no_dead_end(region) }

  all_ends = ends.one_of_each(region.back_links)
  prove ends.leads_to_any(region.back_links, 0, all_ends)
  proof end_is_dead_or_harmless(self, region, all_ends[0])

  // Trails also end at a standing origin, and at a claim that cites nothing.
  dead = all_ends.filter(end => region.is_blocked[end] or @kind_in(region, end) == :report)
  var found = dead.map(end => @dead_end(region, end))
  found.sort_by(pair => pair.0)
  found.map(pair => pair.1)
}

// Returns the number of the first record of the dead end that `end` is in, and that dead end.
fn Graph.dead_end(self, region: Region, end: Size) -> (Size, DeadEnd) {
  proved require @has_region(region)
    and end < region.nodes.size
    and ends.is_in_end(region.back_links, end)
  proved require region.is_blocked[end] or @is_kind(@name(region, end), :report)
  claim @is_dead_end(result.1, @name(region, 0))

  node = region.nodes.key_at(end)
  if region.is_blocked[end] {
    cited_by = @ids_of(in_order_added(region, region.back_links[end]))
    proof citers_are_named(self, region, end, cited_by)
    return (node, :retracted(@id(node), cited_by))
  }

  if region.links[end].is_empty() { return (node, :cites_nothing(@id(node))) }
  group = walk.search(region.links, region.is_blocked, end).nodes
  members = in_order_added(region, group)
  ids = @ids_of(members)
  proof circle_is_named(self, region, end, group, ids)
  (members[0], :circle(ids))
}

// Turns a region's numbers back into the network's, and sorts them.
fn in_order_added(region: Region, nodes: [Size]) -> List<Size> {
  proved require every node in nodes { node < region.nodes.size }
  claim every outer: Size {
    result.has(outer) == (region.nodes.position(outer) is some(node) and nodes.has(node))
  }

  nodes.map(node => region.nodes.key_at(node)).sorted()
}

fn Graph.kind_in(self, region: Region, node: Size) -> Kind {
  @network.kinds[region.nodes.key_at(node)]
}

fn Graph.id_in(self, region: Region, node: Size) -> Text { @id(region.nodes.key_at(node)) }

fn Graph.ids_in(self, region: Region, nodes: [Size]) -> List<Text> {
  claim @are_names(region, nodes, result)

  nodes.map(node => @id_in(region, node))
}
