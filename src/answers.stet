// Words the library's answers for a person to read.

import evidence { Graph, Retraction }
import printf
import unicode

// Every claim, with the number of origins that stand behind it.
pub fn claims(graph: Graph) -> List<Text> {
  graph.ids(:claim).map(id => "{label(graph, id)}: {origin_count(graph.origins(id).size)}")
}

// One record's origins, with the trail to each.
pub fn trace(graph: Graph, id: Str) -> List<Text> {
  trails = graph.trails(id)
  var lines: List<Text> = ["{label(graph, id)}: {origin_count(trails.size)}"]
  for trail in trails {
    lines.push("  {label(graph, trail.origin)}")
    lines.push("    {trail.ids.join(" -> ")}")
  }

  lines
}

// Retracts the sources one after another, and says what each does to the claims.
pub fn retract(take graph: Graph, sources: [Text]) -> List<Text> {
  var lines = List<Text>()
  for source in sources {
    retraction = graph.retract(source)
    lines.append(describe(source, retraction))
  }

  lines.push("The file is unchanged. To make this last, add the line: retract {sources.join(" ")}")
  lines
}

fn describe(source: Str, retraction: Retraction) -> List<Text> {
  var lines: List<Text> = [
    "Retracting {source} affects {retraction.affected.size.with_noun("claim", "claims")}.",
  ]
  for loss in retraction.affected {
    left = if loss.standing_count == 0 {
      "is now unsupported"
    } else {
      "has {origin_count(loss.standing_count)} left"
    }

    lines.push("  {loss.claim_id} loses {loss.lost.join(", ")}, and {left}")
  }

  for id in retraction.unharmed { lines.push("  {id} led to {source}, but loses no origin") }
  lines
}

// Records are written by other people, so they mustn't be able to control the terminal.
pub fn printable(lines: [Text]) -> Text {
  var output = ""
  for line in lines {
    output.add("{printf.replace_control_chars(line.replace("\t", " "))}\n")
  }

  output
}

// Writes each character that can't be seen as its code, since it may be what an error is about.
pub fn with_codes(message: Str) -> Text {
  var output = ""
  for c in message.chars {
    if is_hidden(c) { output.add("<U+{Int(c).hex(4).upper_ascii()}>") } else { output.push_char(c) }
  }

  output
}

fn is_hidden(c: Char) -> Bool {
  unicode.category(c) == :control or unicode.is_default_ignorable(c) or (c.is_space() and c != ' ')
}

fn label(graph: Graph, id: Str) -> Text {
  record = graph.get(id) else panic("the graph has already accepted this id")
  description = if record.description.is_empty() { "" } else { " ({record.description})" }
  "{id}{description}{if record.is_retracted { " [retracted]" } else { "" }}"
}

fn origin_count(count: Int) -> Text { count.with_noun("independent origin", "independent origins") }
