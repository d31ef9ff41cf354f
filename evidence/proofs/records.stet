// What it means for a graph to have a line of a file.

part of records

// The line is blank, a comment, a citation or a retraction, or else the graph has its record.
spec fn has_record(graph: Graph, line: Str) -> Bool {
  (keyword, rest) = cut_word(line)
  if Kind.from_name(keyword) is some(kind) { return graph.is_kind(cut_word(rest).0, kind) }
  keyword == "" or keyword[0] == '#' or keyword == "cite" or keyword == "retract"
}

// The graph has each citation or retraction that's on the line, before any comment.
spec fn has_links(graph: Graph, line: Str) -> Bool {
  (keyword, rest) = cut_word(line)
  if keyword == "cite" {
    return has_citations(graph, before_comment(rest.word_list()))
  }

  if keyword == "retract" {
    return has_retractions(graph, to_retract(graph, rest.word_list()))
  }

  true
}

spec fn before_comment(words: [[u8]]) -> [[u8]] {
  words[..words.find_where(word => word.first() == '#') else words.size]
}

spec fn to_retract(graph: Graph, words: [[u8]]) -> [[u8]] {
  if every word in words { names_source(graph, word) } { words } else { before_comment(words) }
}

spec fn names_source(graph: Graph, word: [u8]) -> Bool {
  any id: Text {
    id.bytes == word and (graph.is_kind(id, :report) or graph.is_kind(id, :origin))
  }
}

spec fn has_citations(graph: Graph, words: [[u8]]) -> Bool {
  words.size >= 3 and words[1] == "->" and every from: Text {
    every to: Text {
      if from.bytes == words[0] and words[2..].has(to.bytes) { graph.has_citation(from, to) }
    }
  }
}

spec fn has_retractions(graph: Graph, sources: [[u8]]) -> Bool {
  every id: Text {
    if sources.has(id.bytes) { graph.has(id) and not graph.is_standing(id) }
  }
}

// A later line doesn't undo an earlier line's record.
spec fn keeps_records(graph: Graph, earlier: Graph) -> Bool {
  every id: Text {
    every kind: Kind {
      if earlier.is_kind(id, kind) { graph.is_kind(id, kind) }
    }
  }
}

// Nor does it undo a citation or a retraction.
spec fn keeps_links(graph: Graph, earlier: Graph) -> Bool {
  (every from: Text {
    every to: Text {
      if earlier.has_citation(from, to) { graph.has_citation(from, to) }
    }
  })
    and every id: Text {
      if earlier.has(id) and not earlier.is_standing(id) {
        graph.has(id) and not graph.is_standing(id)
      }
    }
}
