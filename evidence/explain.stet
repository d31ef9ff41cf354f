// Explains what a claim's support hangs on.

part of evidence

// A source that a claim cites directly: a standing report with all of its standing origins, a
// standing origin, or a retracted source of either kind.
pub type Citation = report(id: Text, origins: List<Text>) | firsthand(Text) | retracted(Text)

// A standing report whose retraction alone would cost a claim some origins, and the number that
// would be left.
pub data WeakPoint { report_id: Text, lost: List<Text>, standing_count: Size }

// `origins` is what `Graph.origins` gives for the claim, and every other list of origins is in that
// order. `citations` is in the order first cited. `weak_points` has those that cost the most
// origins first, and then the nearest.
pub data Explanation {
  origins: List<Text>,
  citations: List<Citation>,
  weak_points: List<WeakPoint>,
}

// Says what a claim's support hangs on. It takes one search for each of the claim's origins.
pub fn Graph.explain(self, id: Str) -> Explanation fails Problem {
  node = @number(id)
  if @network.kinds[node] != :claim { fail :not_a_claim(id) }
  region = Region.behind(@network.cites, @network.is_retracted, node)
  reliance = Reliance.of(region, region.nodes.keys().map(each => @network.kinds[each] == :origin))
  Explanation {
    origins: @ids_in(region, reliance.origins),
    citations: region.links[0].map(cited => @citation(region, cited, reliance.given[cited])),
    weak_points: @weak_points(region, reliance),
  }
}

fn Graph.citation(self, region: Region, node: Size, origins: [Size]) -> Citation {
  id = @id_in(region, node)
  if region.is_blocked[node] { return :retracted(id) }
  if @kind_in(region, node) == :origin { return :firsthand(id) }
  :report(id, @ids_in(region, origins))
}

fn Graph.weak_points(self, region: Region, reliance: Reliance) -> List<WeakPoint> {
  var points = List<WeakPoint>()
  for node, lost in reliance.lost {
    if lost.is_empty() or @kind_in(region, node) != :report { continue }
    points.push(WeakPoint {
      report_id: @id_in(region, node),
      lost: @ids_in(region, lost),
      standing_count: reliance.origins.size - lost.size,
    })
  }

  // The sort is stable, and a region is numbered nearest first.
  points.sort_by(point => point.standing_count)
  points
}

fn Graph.kind_in(self, region: Region, node: Size) -> Kind {
  @network.kinds[region.nodes.key_at(node)]
}

fn Graph.id_in(self, region: Region, node: Size) -> Text { @id(region.nodes.key_at(node)) }

fn Graph.ids_in(self, region: Region, nodes: [Size]) -> List<Text> {
  nodes.map(node => @id_in(region, node))
}
