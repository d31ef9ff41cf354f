import random
import evidence/records
import ./terminal { printable }
import ./tests/helpers { suggested_line }

// Either the id can't be printed as it's written or begins with #, and its line is refused, or the
// line that's suggested retracts it and the other source that's named, and nothing else.
fn expect_suggestion_works(id: Str) {
  text = "origin first\norigin {id}\norigin other\n"
  if printable([id]) != "{id}\n" or id.starts_with("#") {
    expect records.load(text) fails records.BadLine { number: 2, .. }
    return
  }

  output = printable(retract(records.load(text), [id, "first"]))
  graph = records.load("{text}{suggested_line(output)}")
  expect graph.ids(:origin).filter(origin => graph.origins(origin).is_empty()) == ["first", id]
}

fn expect_works_with(c: Char) {
  // These end a word or a line, so no id in a file has them.
  if c is ' ' | '\t' | '\n' | '\u{c}' | '\r' { return }
  for id in ["{c}o", "o{c}o", "o{c}"] { expect_suggestion_works(id) }
}

test "the line that retract suggests works for any id that loads" (c: Char) { expect_works_with(c) }

test "it does so for each character in the blocks that have controls, spaces and marks" {
  (start, end) = each((0, 0x700), (0x2000, 0x2100), (0xfe00, 0x10000), (0x10fe00, 0x110000))
  for code in start..end {
    expect_works_with(Char.of(u32(code)) else panic("it's no surrogate"))
  }
}

test "it does so wherever it has an id that could be taken for a comment" {
  ids: List<Text> = ["tip", "memo", "no#1", "\u{a0}#"]
  text = ids.map(id => "origin {id}\n").join("")
  var named = List<Text>()
  for at in [each(0..4), each(0..4), each(0..4)] { named.push_unique(ids[at]) }

  output = printable(retract(records.load(text), named))
  graph = records.load("{text}{suggested_line(output)}")
  for id in ids { expect graph.get(id)?.is_retracted == named.has(id) }
}

// The lines about each source, or else the error, when they're retracted in one command.
fn told_at_once(graph: Graph, sources: [Text]) -> List<Text> {
  var lines = retract(graph, sources) catch problem { return ["{problem}"] }
  _ = lines.pop()
  lines
}

fn told_in_turn(take graph: Graph, sources: [Text]) -> List<Text> {
  var lines = List<Text>()
  for source in sources {
    retraction = graph.retract(source) catch problem { return ["{problem}"] }
    lines.append(describe(source, retraction))
  }

  lines
}

test "several sources in one command tell what they would one after another" (seed: u64) {
  var rng = random.new(seed), graph = Graph.new()
  for n in 0..50 {
    graph.add(if n < 5 { :claim } else if n < 35 { :report } else { :origin }, "n{n}")
  }

  for _ in 0..40 + rng.below(100) { graph.cite("n{rng.below(35)}", "n{5 + rng.below(45)}") }
  graph.mark_retracted("n5")

  var sources = List.filled_by(44, n => "n{6 + n}")
  rng.shuffle(edit sources)
  sources.truncate(1 + rng.below(44))
  expect told_at_once(graph, sources) == told_in_turn(graph, sources)

  // Each of these may be a claim, unknown, retracted or named twice.
  for _ in 0..3 {
    sources.insert(rng.below(sources.size + 1), "n{rng.below(55)}")
    expect told_at_once(graph, sources) == told_in_turn(graph, sources)
  }
}
