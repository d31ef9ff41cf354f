// Explains what a claim's support hangs on.

part of evidence

// A source that a claim cites directly: a standing report with all of its standing origins, a
// standing origin, or a retracted source of either kind.
pub type Citation = report(id: Text, origins: List<Text>) | firsthand(Text) | retracted(Text)

// A standing report whose retraction alone would cost a claim some origins, and the number that
// would be left.
pub data WeakPoint { report_id: Text, lost: List<Text>, standing_count: Size }

// Where a claim's standing trails stop short of a standing origin: at a retracted source, at a
// report that cites nothing, or in a circle of reports that cite only each other. `cited_by` has
// only the claim and the reports that it has a standing trail to. Each list is in the order added.
pub type DeadEnd =
  | retracted(id: Text, cited_by: List<Text>)
  | cites_nothing(Text)
  | circle(List<Text>)

// `origins` is what `Graph.origins` gives for the claim, and every other list of origins is in that
// order. `citations` is in the order first cited. `weak_points` has those that cost the most
// origins first, and then the nearest. `dead_ends` is in the order that their first ids were added.
pub data Explanation {
  origins: List<Text>,
  citations: List<Citation>,
  weak_points: List<WeakPoint>,
  dead_ends: List<DeadEnd>,
}

// Says what a claim's support hangs on. It takes one search for each of the claim's origins.
pub fn Graph.explain(self, id: Str) -> Explanation fails Problem {
  node = @number(id)
  if @network.kinds[node] != :claim { fail :not_a_claim(id) }
  region = Region.behind(@network.cites, @network.is_retracted, node)
  reliance = Reliance.of(region, region.nodes.keys().map(each => @network.kinds[each] == :origin))
  Explanation {
    origins: @ids_in(region, reliance.origins),
    citations: region.links[0].map(cited => @citation(region, cited, reliance.given[cited])),
    weak_points: @weak_points(region, reliance),
    dead_ends: @dead_ends(region),
  }
}

fn Graph.citation(self, region: Region, node: Size, origins: [Size]) -> Citation {
  id = @id_in(region, node)
  if region.is_blocked[node] { return :retracted(id) }
  if @kind_in(region, node) == :origin { return :firsthand(id) }
  :report(id, @ids_in(region, origins))
}

fn Graph.weak_points(self, region: Region, reliance: Reliance) -> List<WeakPoint> {
  var points = List<WeakPoint>()
  for node, lost in reliance.lost {
    if lost.is_empty() or @kind_in(region, node) != :report { continue }
    points.push(WeakPoint {
      report_id: @id_in(region, node),
      lost: @ids_in(region, lost),
      standing_count: reliance.origins.size - lost.size,
    })
  }

  // The sort is stable, and a region is numbered nearest first.
  points.sort_by(point => point.standing_count)
  points
}

fn Graph.dead_ends(self, region: Region) -> List<DeadEnd> {
  var found = List<(Size, DeadEnd)>()
  for end in ends.one_of_each(region.back_links) {
    // Trails also end at a standing origin, and at a claim that cites nothing.
    if region.is_blocked[end] or @kind_in(region, end) == :report {
      found.push(@dead_end(region, end))
    }
  }

  found.sort_by(pair => pair.0)
  found.map(pair => pair.1)
}

// Returns the number of the first record of the dead end that `end` is in, and that dead end.
fn Graph.dead_end(self, region: Region, end: Size) -> (Size, DeadEnd) {
  node = region.nodes.key_at(end)
  if region.is_blocked[end] {
    return (node, :retracted(@id(node), @ids_of(in_order_added(region, region.back_links[end]))))
  }

  if region.links[end].is_empty() { return (node, :cites_nothing(@id(node))) }
  members = in_order_added(region, walk.search(region.links, region.is_blocked, end).nodes)
  (members[0], :circle(@ids_of(members)))
}

// Turns a region's numbers back into the network's, and sorts them.
fn in_order_added(region: Region, nodes: [Size]) -> List<Size> {
  nodes.map(node => region.nodes.key_at(node)).sorted()
}

fn Graph.kind_in(self, region: Region, node: Size) -> Kind {
  @network.kinds[region.nodes.key_at(node)]
}

fn Graph.id_in(self, region: Region, node: Size) -> Text { @id(region.nodes.key_at(node)) }

fn Graph.ids_in(self, region: Region, nodes: [Size]) -> List<Text> {
  nodes.map(node => @id_in(region, node))
}
