// What it means for a graph to have a line of a file.

part of records

// The line is blank, a comment, a citation or a retraction, or else the graph has its record.
spec fn has_record(graph: Graph, line: Str) -> Bool {
  (keyword, rest) = cut_word(line)
  if Kind.from_name(keyword) is some(kind) { return graph.is_kind(cut_word(rest).0, kind) }
  keyword == "" or keyword[0] == '#' or keyword == "cite" or keyword == "retract"
}

// The graph has each citation or retraction that's on the line, before any comment.
spec fn has_links(graph: Graph, line: Str) -> Bool {
  (keyword, rest) = cut_word(line)
  if keyword == "cite" {
    return has_citations(graph, before_comment(rest.word_list()))
  }

  if keyword == "retract" {
    return has_retractions(graph, before_comment(rest.word_list()))
  }

  true
}

spec fn before_comment(words: [[u8]]) -> [[u8]] {
  words[..words.find_where(word => word.first() == '#') else words.size]
}

// No id would be taken for the start of a comment.
spec fn can_name_all(graph: Graph) -> Bool {
  every id: Text { not (graph.has(id) and id.bytes.first() == '#') }
}

spec fn has_citations(graph: Graph, words: [[u8]]) -> Bool {
  words.size >= 3 and words[1] == "->" and every from: Text {
    every to: Text {
      if from.bytes == words[0] and words[2..].has(to.bytes) { graph.has_citation(from, to) }
    }
  }
}

spec fn has_retractions(graph: Graph, sources: [[u8]]) -> Bool {
  every id: Text {
    if sources.has(id.bytes) { is_retracted(graph, id) }
  }
}

// Each citation or retraction that's new is on one of the lines, before any comment.
spec fn adds_only_links(graph: Graph, earlier: Graph, lines: [Str]) -> Bool {
  (every from: Text {
    every to: Text {
      if graph.has_citation(from, to) and not earlier.has_citation(from, to) {
        any line in lines { line_cites(line, from, to) }
      }
    }
  })
    and every id: Text {
      if is_retracted(graph, id) and not is_retracted(earlier, id) {
        any line in lines { line_retracts(line, id) }
      }
    }
}

spec fn line_cites(line: Str, from: Str, to: Str) -> Bool {
  (keyword, rest) = cut_word(line)
  keyword == "cite" and words_cite(before_comment(rest.word_list()), from, to)
}

spec fn words_cite(words: [[u8]], from: Str, to: Str) -> Bool {
  words.size >= 3 and from.bytes == words[0] and words[2..].has(to.bytes)
}

spec fn line_retracts(line: Str, id: Str) -> Bool {
  (keyword, rest) = cut_word(line)
  keyword == "retract" and before_comment(rest.word_list()).has(id.bytes)
}

// The only links that are new are the citations in these words.
spec fn only_cites(graph: Graph, earlier: Graph, words: [[u8]]) -> Bool {
  (every id: Text { is_retracted(graph, id) == is_retracted(earlier, id) }) and every from: Text {
    every to: Text {
      if graph.has_citation(from, to) {
        earlier.has_citation(from, to) or words_cite(words, from, to)
      }
    }
  }
}

// The only links that are new are the retractions of these sources.
spec fn only_retracts(graph: Graph, earlier: Graph, sources: [[u8]]) -> Bool {
  graph.has_same_citations(earlier) and every id: Text {
    if is_retracted(graph, id) { is_retracted(earlier, id) or sources.has(id.bytes) }
  }
}

spec fn is_retracted(graph: Graph, id: Str) -> Bool { graph.has(id) and not graph.is_standing(id) }

// A later line doesn't undo an earlier line's record.
spec fn keeps_records(graph: Graph, earlier: Graph) -> Bool {
  every id: Text {
    every kind: Kind {
      if earlier.is_kind(id, kind) { graph.is_kind(id, kind) }
    }
  }
}

// Nor does it undo a citation or a retraction.
spec fn keeps_links(graph: Graph, earlier: Graph) -> Bool {
  (every from: Text {
    every to: Text {
      if earlier.has_citation(from, to) { graph.has_citation(from, to) }
    }
  })
    and every id: Text {
      if is_retracted(earlier, id) { is_retracted(graph, id) }
    }
}
