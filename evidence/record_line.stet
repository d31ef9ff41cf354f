// The rules for a record's line, such as `report herald The Herald, 3 March`.
//
// An arrow there may have been meant as a citation, which would be lost if it were taken for part
// of the id or the description. So an arrow at the edge of either is a mistake in the record, and
// one that points at a source is refused too, once all the sources are known.

part of records

// Adds the record whose id and description follow its keyword.
fn add_record(edit graph: Graph, kind: Kind, rest: Str) {
  (id, description) = cut_word(rest)

  // Adding a bad record does no harm, since any mistake throws the whole graph away.
  var refusal: Problem? = none
  graph.add(kind, id, description) catch problem { refusal = problem }
  if first_mistake(kind, id, description, refusal) is some(mistake) { fail mistake }
}

// These are all of a record's own mistakes, in the order that they rank. `refusal` is the graph's,
// for an id that's in use or looks like an earlier one.
fn first_mistake(kind: Kind, id: Str, description: Str, refusal: Problem?) -> Mistake? {
  if id.is_empty() { return :malformed("{kind.name} ID DESCRIPTION") }
  if has_arrow_at_edge(id, description) { return :malformed(cite_usage) }

  // An unprintable id that has a twin is best refused by the message that names both.
  if refusal is some(problem) { return :refused(problem) }

  // It would be printed as another id, which names no record if it's copied back to the file.
  if not looks.is_plain(id) and id.chars.any(c => c.is_unsafe_to_print()) {
    return :unprintable_id(id)
  }

  // No line could cite or retract it.
  if id.starts_with("#") { return :comment_as_id(id) }
  none
}

// An arrow starts the description, or is at an end of the id or next to a space in it, such as a
// no-break space.
fn has_arrow_at_edge(id: Str, description: Str) -> Bool {
  if unicode.trim(description).starts_with("->") { return true }
  id.contains("->")
    and unicode.words(id).any(word => word.starts_with("->") or word.ends_with("->"))
}

// Looks for arrows that point at a graph's sources.
//
// An id can have arrows of its own, so each arrow in a word is tried with all the rest of that
// word. Looking up each of those would take quadratic time on a long word that's full of arrows, so
// one is looked up only if its size is among `id_sizes`.
type ArrowCheck { id_sizes: Set<Int> }

fn ArrowCheck.new(graph: Graph) -> ArrowCheck { ArrowCheck { id_sizes: graph.id_sizes() } }

// Fails if the word after some arrow in the text is a source's id.
fn ArrowCheck.refuse_any_to_source(self, graph: Graph, text: Str) fails Mistake {
  if not text.contains("->") { return }
  var follows_arrow = false
  for word in unicode.words(text) {
    if (follows_arrow and graph.is_source(word)) or @ends_in_source(graph, word) {
      fail :malformed(cite_usage)
    }

    follows_arrow = word.ends_with("->")
  }
}

// The word has an arrow, and all that follows that arrow is a source's id.
fn ArrowCheck.ends_in_source(self, graph: Graph, word: Str) -> Bool {
  var rest = word
  while rest.cut_text("->").1 is some(target) {
    if @id_sizes.has(target.size) and graph.is_source(target) { return true }
    rest = target
  }

  false
}
