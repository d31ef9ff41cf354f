// The terms that the public calls' claims are written in. None of this is run by the program.

part of evidence

// Records, citations and support

pub spec fn Graph.has(self, id: Str) -> Bool { @descriptions.has(id) }

// A record's id looks the same as this one, or is this one.
pub spec fn Graph.has_look_of(self, id: Str) -> Bool {
  any other: Text { @has(other) and looks.look(other) == looks.look(id) }
}

// The number of records that were added before this one.
pub spec fn Graph.place(self, id: Str) -> Int { @descriptions.position(id) else @descriptions.size }

// The records are in the order that they were added, so none is there twice.
pub spec fn Graph.are_in_order(self, ids: [Text]) -> Bool {
  every j in 0..ids.size {
    every i in 0..j { @place(ids[i]) < @place(ids[j]) }
  }
}

pub spec fn Graph.is_kind(self, id: Str, kind: Kind) -> Bool {
  @descriptions.position(id) is some(node) and @network.is_kind(node, kind)
}

pub spec fn Graph.is_standing(self, id: Str) -> Bool {
  @descriptions.position(id) is some(node) and walk.is_open(@network.is_retracted, node)
}

pub spec fn Graph.has_citation(self, from: Str, to: Str) -> Bool {
  @descriptions.position(from) is some(a)
    and @descriptions.position(to) is some(b)
    and @network.has_citation(a, b)
}

pub spec fn Graph.has_same_citations(self, other: Graph) -> Bool {
  every from: Text {
    every to: Text { @has_citation(from, to) == other.has_citation(from, to) }
  }
}

// A trail of citations leads from the record to this origin, and nothing on it has been retracted.
pub spec fn Graph.supports(self, origin: Str, id: Str) -> Bool {
  @descriptions.position(origin) is some(to)
    and @descriptions.position(id) is some(from)
    and @network.supports(to, from)
}

// A trail of citations leads from the record to this source, and nothing on it has been retracted.
pub spec fn Graph.leads_to(self, id: Str, source: Str) -> Bool {
  @descriptions.position(id) is some(from)
    and @descriptions.position(source) is some(to)
    and walk.leads(@network.cites, @network.is_retracted, from, to)
}

// The number of origins that stand behind a record.
pub spec fn Graph.origin_count(self, id: Str) -> Int {
  if @descriptions.position(id) is some(node) { @network.origin_count(node) } else { 0 }
}

pub spec fn Graph.is_trail(self, trail: Trail, id: Str) -> Bool {
  trail.ids.size > 0
    and trail.ids[0] == id
    and trail.ids[trail.ids.size - 1] == trail.origin
    and @is_kind(trail.origin, :origin)
    and (every step in trail.ids { @is_standing(step) })
    and (every i in 1..trail.ids.size { @has_citation(trail.ids[i - 1], trail.ids[i]) })
}

pub spec fn are_distinct(ids: [Text]) -> Bool {
  every j in 0..ids.size {
    every i in 0..j { ids[i] != ids[j] }
  }
}

// The graph that a retraction leaves

pub spec fn Graph.can_retract(self, source: Str) -> Bool {
  @is_standing(source) and not @is_kind(source, :claim)
}

// The graph as it would be with these sources retracted too.
pub spec fn Graph.without(self, sources: [Text]) -> Graph {
  Graph { ..self, network: @network.without(sources.map(id => Size(@place(id)))) }
}

// This is all that `retract`, `retract_each` and `mark_retracted` promise of the graph they leave.
pub spec fn Graph.is_after(self, source: Str, earlier: Graph) -> Bool {
  @only_retracts(source, earlier)
    and @keeps_other_trails(source, earlier)
    and @only_withdraws(source, earlier)
    and @loses_as_foretold(source, earlier)
}

// The source is retracted, and everything else is as it was.
pub spec fn Graph.only_retracts(self, source: Str, earlier: Graph) -> Bool {
  identical(@descriptions, earlier.descriptions)
    and @network.kinds == earlier.network.kinds
    and @has_same_citations(earlier)
    and every id: Text {
      @is_standing(id) == (earlier.is_standing(id) and id != source)
    }
}

// Each earlier trail that avoids the source is still standing, and its origin still counts.
pub spec fn Graph.keeps_other_trails(self, source: Str, earlier: Graph) -> Bool {
  opaque
  every trail: Trail {
    every id: Text {
      if earlier.is_trail(trail, id) and not trail.ids.has(source) {
        @is_trail(trail, id) and @supports(trail.origin, id)
      }
    }
  }
}

// Nothing gains support, and the source gives none, whatever circles there are.
pub spec fn Graph.only_withdraws(self, source: Str, earlier: Graph) -> Bool {
  opaque
  every id: Text {
    every origin: Text {
      if @supports(origin, id) { earlier.supports(origin, id) and origin != source }
    }
  }
}

// Each record loses just what an explanation would have said.
pub spec fn Graph.loses_as_foretold(self, source: Str, earlier: Graph) -> Bool {
  opaque
  every id: Text {
    every origin: Text {
      earlier.would_lose(id, origin, source)
        == (earlier.supports(origin, id) and not @supports(origin, id))
    }
  }
}

// The record has just the origins that it had earlier.
pub spec fn Graph.keeps_origins(self, id: Str, earlier: Graph) -> Bool {
  opaque
  every origin: Text { @supports(origin, id) == earlier.supports(origin, id) }
}

// The answer that a retraction gives

// All that a retraction says is true of the graphs before and after it, and it leaves nothing out.
pub spec fn Retraction.is_exact(self, source: Str, earlier: Graph, later: Graph) -> Bool {
  opaque
  @has_just_losses(earlier, later)
    and @has_true_counts(later)
    and @has_just_unharmed(source, earlier, later)
    and @is_in_order(later)
}

// A claim is listed as affected, with an origin, exactly when it has lost that origin.
pub spec fn Retraction.has_just_losses(self, earlier: Graph, later: Graph) -> Bool {
  (every loss in @affected { not loss.lost.is_empty() and are_distinct(loss.lost) })
    and every id: Text {
      every origin: Text {
        @affected.any(loss => loss.claim_id == id and loss.lost.has(origin))
          == (later.is_kind(id, :claim)
            and earlier.supports(origin, id)
            and not later.supports(origin, id))
      }
    }
}

// Each count is of the origins that are left, which is what `origins` then lists. So a claim that
// still has a witness is never reported as unsupported, nor the other way around.
pub spec fn Retraction.has_true_counts(self, later: Graph) -> Bool {
  every loss in @affected {
    loss.standing_count == later.origin_count(loss.claim_id)
      and (loss.standing_count > 0) == any origin: Text { later.supports(origin, loss.claim_id) }
  }
}

// A claim is listed as unharmed exactly when it led to the source, and has lost nothing.
pub spec fn Retraction.has_just_unharmed(self, source: Str, earlier: Graph, later: Graph) -> Bool {
  every id: Text {
    @unharmed.has(id)
      == (later.is_kind(id, :claim)
        and earlier.leads_to(id, source)
        and later.keeps_origins(id, earlier))
  }
}

// Both lists are in order, and no claim is listed twice, in one of them or in both.
pub spec fn Retraction.is_in_order(self, graph: Graph) -> Bool {
  graph.are_in_order(@affected.map(loss => loss.claim_id))
    and graph.are_in_order(@unharmed)
    and are_distinct(@affected.map(loss => loss.claim_id) + @unharmed)
}
