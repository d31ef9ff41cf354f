// Reads a file of records, which has one on each line, in any order.
//
//     # A comment has a line to itself.
//     claim   cracks  The bridge has cracks
//     report  herald  The Herald, 3 March
//     origin  memo    The engineer's memo
//     cite    cracks -> herald memo
//     cite    herald -> memo
//     retract herald

pub module

import ./evidence { Graph, Kind, Problem }

pub type Mistake = unknown_keyword(Text) | malformed(usage: Text) | refused(Problem)

// Lines are numbered from 1.
pub data BadLine { number: Int, mistake: Mistake }

BadLine is Shown {
  fn text(self) -> Text {
    reason = match @mistake {
      :unknown_keyword(word) =>
        "expected claim, report, origin, cite or retract, but found '{word}'"
      :malformed(usage) => "expected '{usage}'"
      :refused(problem) => "{problem}"
    }

    "line {@number}: {reason}"
  }
}

// Builds the graph that a file describes. One bad line fails the whole file, since leaving out a
// citation or a retraction would change the answers.
pub fn load(text: Str) -> Graph fails BadLine {
  var graph = Graph.new()

  // A lone CR ends a line too, or it would hide the next record in a comment or a description.
  normalized = text.replace("\r\n", "\n").replace("\r", "\n")
  lines = normalized.lines()

  // The records are all added first, so that a line can name one that's further down.
  for_each_entry(lines, (keyword, rest) => {
    if Kind.from_name(keyword) is some(kind) {
      add_record(edit graph, kind, rest)
    } else if keyword != "cite" and keyword != "retract" {
      fail Mistake.unknown_keyword(keyword)
    }
  })

  for_each_entry(lines, (keyword, rest) => {
    if keyword == "cite" { add_citations(edit graph, rest) }
    if keyword == "retract" { add_retractions(edit graph, rest) }
  })

  graph
}

// Passes on the first word and the rest of each line that isn't blank or a comment.
fn for_each_entry(lines: [Str], handle: fn(Str, Str) fails Mistake | Problem) fails BadLine {
  for index, line in lines {
    (keyword, rest) = cut_word(line)
    if keyword.is_empty() or keyword.starts_with("#") { continue }
    handle(keyword, rest) catch e {
      mistake: Mistake = match e {
        Mistake(mistake_in_line) => mistake_in_line
        Problem(problem) => :refused(problem)
      }

      fail BadLine { number: index + 1, mistake }
    }
  }
}

fn add_record(edit graph: Graph, kind: Kind, rest: Str) {
  (id, description) = cut_word(rest)
  if id.is_empty() { fail Mistake.malformed("{kind.name} ID DESCRIPTION") }

  // This was meant as a citation, which would be lost if it were taken for a description.
  if description.starts_with("->") { fail Mistake.malformed(cite_usage) }
  graph.add(kind, id, description)
}

const cite_usage = "cite ID -> SOURCE..."

fn add_citations(edit graph: Graph, rest: Str) {
  words = rest.words().list()
  if words.size < 3 or words[1] != "->" { fail Mistake.malformed(cite_usage) }
  for source in words[2..] { graph.cite(words[0], source) }
}

fn add_retractions(edit graph: Graph, rest: Str) {
  if rest.is_empty() { fail Mistake.malformed("retract SOURCE...") }
  for source in rest.words() { graph.mark_retracted(source) }
}

// Returns a text's first word and what follows it, with no whitespace around either.
fn cut_word(text: Str) -> (Str, Str) {
  word = text.words().first() else ""
  (word, text.trim().trim_prefix(word).trim())
}
