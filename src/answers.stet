// Words the library's answers for a person to read.

import evidence { Citation, DeadEnd, Graph, Retraction, WeakPoint }

// Every claim, with the number of origins that stand behind it.
pub fn claims(graph: Graph) -> List<Text> {
  graph.ids(:claim).map(id => headline(graph, id, graph.origins(id).size))
}

// One record's origins, with the trail to each.
pub fn trace(graph: Graph, id: Str) -> List<Text> {
  trails = graph.trails(id)
  var lines: List<Text> = [headline(graph, id, trails.size)]
  for trail in trails {
    lines.push("  {label(graph, trail.origin)}")
    lines.push("    {trail.ids.join(" -> ")}")
  }

  lines
}

// Retracts the sources one after another, and says what each does to the claims.
pub fn retract(take graph: Graph, sources: [Text]) -> List<Text> {
  var lines = List<Text>()
  retractions = graph.retract_each(sources)
  for turn, retraction in take retractions { lines.append(describe(sources[turn], retraction)) }

  lines.push("The file is unchanged. To make this last, add the line: retract {sources.join(" ")}")
  lines
}

// If the file's last line has no end, the suggested line would join it, and could be lost unseen.
pub fn append_warning(ends_in_newline: Bool) -> Text? {
  if ends_in_newline { return none }
  "the file has no newline at its end, so add one before the suggested line"
}

fn describe(source: Str, retraction: Retraction) -> List<Text> {
  var lines: List<Text> = [
    "Retracting {source} affects {retraction.affected.size.with_noun("claim", "claims")}.",
  ]
  for loss in retraction.affected {
    left = what_is_left(loss.standing_count, if_none: "now unsupported")
    lines.push("  {loss.claim_id} loses {loss.lost.join(", ")}, and {left}")
  }

  for id in retraction.unharmed { lines.push("  {id} led to {source}, but loses no origin") }
  lines
}

// What each of these claims' support hangs on, or every claim's if none is named.
pub fn explain(graph: Graph, named: [Text]) -> List<Text> {
  ids = if named.is_empty() { graph.ids(:claim) } else { copy named }
  var lines = List<Text>()
  for id in ids {
    explanation = graph.explain(id)
    lines.push(headline(graph, id, explanation.origins.size))
    if explanation.citations.is_empty() { lines.push("  Cites nothing.") }
    add_section(edit lines, "Cites", explanation.citations.map(citation_line))
    add_section(edit lines, "Weak points", explanation.weak_points.map(weak_point_line))
    add_section(edit lines, "Dead ends", explanation.dead_ends.map(dead_end_line))
  }

  lines
}

fn add_section(edit lines: List<Text>, heading: Str, entries: [Text]) {
  if entries.is_empty() { return }
  lines.push("  {heading}:")
  for entry in entries { lines.push("    {entry}") }
}

fn citation_line(citation: Citation) -> Text {
  match citation {
    :report(id, []) => "{id} gives nothing"
    :report(id, origins) => "{id} gives {origins.join(", ")}"
    :firsthand(id) => "{id} is firsthand"
    :retracted(id) => "{id} is retracted"
  }
}

fn weak_point_line(point: WeakPoint) -> Text {
  left = what_is_left(point.standing_count, if_none: "unsupported")
  "without {point.report_id}, it loses {point.lost.join(", ")}, and {left}"
}

fn dead_end_line(dead_end: DeadEnd) -> Text {
  match dead_end {
    :retracted(id, cited_by) => "{id} is retracted, and cited by {cited_by.join(", ")}"
    :cites_nothing(id) => "{id} cites nothing"
    :circle([id]) => "{id} cites only itself"
    :circle(ids) => "{ids.join(", ")} cite only each other"
  }
}

// Says how many origins a claim has left. `if_none` is what it's called when it has none.
fn what_is_left(count: Size, if_none: Str) -> Text {
  if count == 0 { "is {if_none}" } else { "has {origin_count(count)} left" }
}

fn headline(graph: Graph, id: Str, count: Int) -> Text {
  "{label(graph, id)}: {origin_count(count)}"
}

fn label(graph: Graph, id: Str) -> Text {
  record = graph.get(id) else panic("the graph has already accepted this id")
  description = if record.description.is_empty() { "" } else { " ({record.description})" }
  "{id}{description}{if record.is_retracted { " [retracted]" } else { "" }}"
}

fn origin_count(count: Int) -> Text { count.with_noun("independent origin", "independent origins") }
