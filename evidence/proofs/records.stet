// What it means for a graph to have a line of a file.

part of records

// The line is blank, a comment, a citation or a retraction, or else the graph has its record.
spec fn has_record(graph: Graph, line: Str) -> Bool {
  (keyword, rest) = cut_word(line)
  if Kind.from_name(keyword) is some(kind) { return graph.is_kind(cut_word(rest).0, kind) }
  keyword == "" or keyword[0] == '#' or keyword == "cite" or keyword == "retract"
}

// The graph has each citation or retraction that's on the line.
spec fn has_links(graph: Graph, line: Str) -> Bool {
  (keyword, rest) = cut_word(line)
  if keyword == "cite" { return has_citations(graph, rest) }
  if keyword == "retract" { return has_retractions(graph, rest) }
  true
}

spec fn has_citations(graph: Graph, rest: Str) -> Bool {
  words = rest.word_list()
  words.size >= 3 and words[1] == "->" and every from: Text {
    every to: Text {
      if from.bytes == words[0] and words[2..].has(to.bytes) { graph.has_citation(from, to) }
    }
  }
}

spec fn has_retractions(graph: Graph, rest: Str) -> Bool {
  every id: Text {
    if rest.word_list().has(id.bytes) { graph.has(id) and not graph.is_standing(id) }
  }
}

// A later line doesn't undo an earlier line's record.
spec fn keeps_records(graph: Graph, earlier: Graph) -> Bool {
  every id: Text {
    every kind: Kind {
      if earlier.is_kind(id, kind) { graph.is_kind(id, kind) }
    }
  }
}

// Nor does it undo a citation or a retraction.
spec fn keeps_links(graph: Graph, earlier: Graph) -> Bool {
  (every from: Text {
    every to: Text {
      if earlier.has_citation(from, to) { graph.has_citation(from, to) }
    }
  })
    and every id: Text {
      if earlier.has(id) and not earlier.is_standing(id) {
        graph.has(id) and not graph.is_standing(id)
      }
    }
}
