// Traces claims to their independent origins, and carries retractions through chains of citations,
// including circular ones.
//
//     var graph = evidence.Graph.new()
//     graph.add(:claim, "cracks", "The bridge has cracks")
//     graph.add(:report, "herald")
//     graph.add(:origin, "memo", "The engineer's memo")
//     graph.cite("cracks", "herald")
//     graph.cite("herald", "memo")
//     count = graph.origins("cracks").size   // 1
//     retraction = graph.retract("memo")      // "cracks" is affected, and has no origin left.
//
// The calls are here, but for `Graph.explain`, which is in explain.stet. The terms that their
// claims use are defined in terms.stet.

pub module

part explain, terms, proofs/evidence, proofs/explain

import ./ends
import ./looks
import ./network { Network }
import ./region { Region, same_cuts, same_trails }
import ./reliance { Reliance }
import ./walk

// A claim is a statement to check. An origin is firsthand, such as an interview or a document. A
// report passes on what it cites. Reports and origins are both called sources.
pub type Kind = network.Kind

pub data Record { kind: Kind, description: Text, is_retracted: Bool }

// Each of `ids` cites the next. The first is the record that was asked about, and the last is
// `origin`.
pub data Trail { origin: Text, ids: List<Text> }

// A claim that a retraction cost some origins, and the number that still stand behind it.
pub data Loss { claim_id: Text, lost: List<Text>, standing_count: Size }

// `affected` has the claims that lost an origin. `unharmed` has the others whose citations led to
// the source. Both are in the order that the claims were added.
pub data Retraction { affected: List<Loss>, unharmed: List<Text> }

// Why a call was refused. Each case holds the id at fault. A refused call changes nothing.
pub type Problem =
  | unknown_id(Text)
  | duplicate_id(Text)
  | look_alike(id: Text, earlier: Text)
  | origin_cites(Text)
  | claim_is_cited(Text)
  | not_a_source(Text)
  | already_retracted(Text)
  | not_a_claim(Text)

Problem is Shown {
  fn text(self) -> Text {
    match self {
      :unknown_id(id) => "no record has the id '{id}'"
      :duplicate_id(id) => "the id '{id}' is already in use"
      :look_alike(id, earlier) => "the id '{id}' looks the same as the earlier id '{earlier}'"
      :origin_cites(id) => "'{id}' is a firsthand origin, so it can't cite anything"
      :claim_is_cited(id) => "'{id}' is a claim, so it can't be cited: a claim cites what backs it"
      :not_a_source(id) => "'{id}' is a claim, and only a report or an origin can be retracted"
      :already_retracted(id) => "'{id}' has already been retracted"
      :not_a_claim(id) => "'{id}' isn't a claim"
    }
  }
}

// A record's position in `descriptions` is its number in `network`. Records are never removed.
// `odd_ids` has each id that isn't its own look, by that look. Most ids are, and need no entry.
pub type Graph { descriptions: Map<Text, Text>, odd_ids: Map<Text, Text>, network: Network }
  claim @descriptions.size == @network.kinds.size
  claim looks.has_odd_ids(@odd_ids, @descriptions)

  // No two records have ids that look the same, so one source can't pass for two.
  claim looks.all_differ(@descriptions)
  claim @network.respects_kinds()

pub fn Graph.new() -> Graph {
  claim every id: Text { not result.has(id) }

  Graph { descriptions: Map(), odd_ids: Map(), network: Network.new() }
}

// Adds a record. Its id can be any text that doesn't look the same as another record's. It's stored
// and looked up exactly as it's written.
pub fn Graph.add(edit self, kind: Kind, id: Str, description: Str = "") fails Problem {
  claim terminates
  claim never panics
  claim fails == (old self).has_look_of(id)
  claim if fails { identical(self, old self) } else { @is_kind(id, kind) and @is_standing(id) }
  claim if succeeds {
    @get(id) is some(record) and record.description == description
  }

  claim @has_same_citations(old self)
  claim every other: Text { other == id or @get(other) == (old self).get(other) }

  // It comes after the other records, and they keep their order.
  claim if succeeds {
    every other: Text {
      if (old self).has(other) {
        @place(other) == (old self).place(other) and @place(other) < @place(id)
      }
    }
  }

  if @descriptions.has(id) { fail :duplicate_id(id) }
  look = looks.look(id)
  if looks.find(@descriptions, @odd_ids, look) is some(earlier) { fail :look_alike(id, earlier) }
  if look != id { @odd_ids[look] = id }
  @descriptions[id] = description
  _ = @network.add(kind)
}

// Records that a claim or a report cites a source. Citing it again changes nothing.
pub fn Graph.cite(edit self, from: Str, to: Str) fails Problem {
  claim terminates
  claim never panics
  claim succeeds
    == (@has(from) and @has(to) and not @is_kind(from, :origin) and not @is_kind(to, :claim))
  claim if fails or (old self).has_citation(from, to) { identical(self, old self) }
  claim every id: Text {
    @get(id) == (old self).get(id) and @place(id) == (old self).place(id)
  }

  claim if succeeds {
    every a: Text {
      every b: Text {
        @has_citation(a, b) == ((old self).has_citation(a, b) or (a == from and b == to))
      }
    }
  }

  citing = @number(from)
  cited = @number(to)

  // An origin that repeats another would be counted as a second witness.
  if @network.kinds[citing] == :origin { fail :origin_cites(from) }

  // This is most likely a citation that's written backward, which would lose the claim its support.
  if @network.kinds[cited] == :claim { fail :claim_is_cited(to) }
  @network.cite(citing, cited)
}

pub fn Graph.get(self, id: Str) -> Record? {
  claim terminates
  claim never panics
  claim (result is not none) == @has(id)
  claim if result is some(record) {
    @is_kind(id, record.kind) and record.is_retracted == not @is_standing(id)
  }

  node = try @descriptions.position(id)
  Record {
    kind: @network.kinds[node],
    description: @descriptions.value_at(node),
    is_retracted: @network.is_retracted[node],
  }
}

// Returns the ids of all the records of one kind, in the order that they were added.
pub fn Graph.ids(self, kind: Kind) -> List<Text> {
  claim terminates
  claim never panics
  claim every id: Text { result.has(id) == @is_kind(id, kind) }
  claim @are_in_order(result)

  var ids = List<Text>()
  for node, each_kind in @network.kinds {
    invariant every id: Text { ids.has(id) == (@is_kind(id, kind) and @place(id) < node) }

    if each_kind == kind { ids.push(@id(node)) }
  }

  ids
}

// Returns the independent origins that still stand behind a claim, or any other record, nearest
// first. The list's size is the number of witnesses.
pub fn Graph.origins(self, id: Str) -> List<Text> fails Problem {
  claim terminates
  claim never panics
  claim succeeds == @has(id)
  claim if succeeds {
    every origin: Text { result.has(origin) == @supports(origin, id) }
  }

  claim if succeeds { are_distinct(result) and result.size == @origin_count(id) }

  // Any standing trail is enough for its origin to count.
  claim if succeeds {
    every trail: Trail {
      if @is_trail(trail, id) { result.has(trail.origin) }
    }
  } by {
    trail_gives_support(self, trail, id)
  }

  @ids_of(@network.origins(@number(id)))
}

// Returns a shortest standing trail to each of a record's origins, nearest first.
pub fn Graph.trails(self, id: Str) -> List<Trail> fails Problem {
  claim terminates
  claim never panics
  claim succeeds == @has(id)
  claim if succeeds {
    every trail in result { @is_trail(trail, id) }
  }

  claim if succeeds {
    every origin: Text {
      result.any(trail => trail.origin == origin) == @supports(origin, id)
    }
  }

  claim if succeeds { are_distinct(result.map(trail => trail.origin)) }

  @network.trails(@number(id))
    .map(trail => Trail { origin: @id(trail.origin), ids: @ids_of(trail.nodes) })
}

// Retracts a report or an origin for good, and returns what that did to the claims. It takes one
// search for each claim that led to the source. A second retraction is refused, since an empty
// answer would suggest that the source had never mattered.
pub fn Graph.retract(edit self, source: Str) -> Retraction fails Problem {
  claim terminates
  claim never panics
  claim succeeds == (old self).can_retract(source)
  claim if fails { identical(self, old self) }
  claim if succeeds { @is_after(source, old self) } by { mark_is_enough(self, old self, source) }
  claim if succeeds { result.is_exact(source, old self, self) }

  node = @source_number(source)
  if @network.is_retracted[node] { fail :already_retracted(source) }
  spec earlier = self
  impacts = @network.retract(node)
  named = @name_impacts(impacts)
  proof named_is_exact(self, earlier, source, impacts, named)
  named
}

// Retracts the sources one after another, and returns what `retract` would for each. It takes one
// pass over the records, and one search for each claim that led to any of the sources. If `retract`
// would refuse one, this fails as the first such call would, and retracts none.
pub fn Graph.retract_each(edit self, sources: [Text]) -> List<Retraction> fails Problem {
  claim terminates
  claim never panics
  claim succeeds
    == (are_distinct(sources) and every source in sources { (old self).can_retract(source) })

  claim identical(self, if fails { old self } else { (old self).without(sources) })

  // All that `retract` promises holds of each turn, from the graph that the earlier turns left.
  claim if succeeds {
    result.size == sources.size and every turn, source in sources {
      earlier = (old self).without(sources[..turn])
      later = (old self).without(sources[..turn + 1])
      result[turn].is_exact(source, earlier, later) and later.is_after(source, earlier)
    }
  }

  nodes = @standing_numbers(sources)
  spec start = self
  impacts = @network.retract_each(nodes)
  spec unnamed = impacts
  var retractions = List<Retraction>()
  for turn, of_turn in take impacts {
    invariant retractions.size == turn and @names_each(retractions, unnamed)

    retractions.push(@name_impacts(of_turn))
  }

  proof turns_are_exact(self, start, sources, nodes, unnamed, retractions)
  retractions
}

// Retracts a source, if it's still standing, without working out which claims that affects. It
// takes constant time, so it suits loading retractions that are already known.
pub fn Graph.mark_retracted(edit self, source: Str) fails Problem {
  claim terminates
  claim never panics
  claim succeeds == (@has(source) and not @is_kind(source, :claim))
  claim if fails { identical(self, old self) }
  claim if succeeds { @is_after(source, old self) } by { mark_is_enough(self, old self, source) }

  @network.mark_retracted(@source_number(source))
}

// Unlike `get`, this doesn't copy the record's description.
internal fn Graph.is_source(self, id: Str) -> Bool {
  @descriptions.position(id) is some(node) and @network.kinds[node] != :claim
}

// Returns each size that some id has, in bytes.
internal fn Graph.id_sizes(self) -> Set<Int> {
  var sizes = Set<Int>()
  for id, _ in @descriptions { sizes.add(id.size) }
  sizes
}

fn Graph.number(self, id: Str) -> Size fails Problem {
  @descriptions.position(id) else fail :unknown_id(id)
}

fn Graph.source_number(self, id: Str) -> Size fails Problem {
  node = @number(id)
  if @network.kinds[node] == :claim { fail :not_a_source(id) }
  node
}

// Returns the sources' numbers, or fails for the first one that `retract` would refuse in its turn.
fn Graph.standing_numbers(self, sources: [Text]) -> List<Size> fails Problem {
  claim succeeds == (are_distinct(sources) and every source in sources { @can_retract(source) })
  claim if succeeds {
    @are_numbers(result, sources) and walk.has_no_repeats(result)
  }

  var nodes = Set<Size>()
  for done, source in sources {
    invariant nodes.size == done and are_distinct(sources[..done])
    invariant every i in 0..done {
      nodes.key_at(i) == @place(sources[i]) and @can_retract(sources[i])
    }

    node = @source_number(source)
    if @network.is_retracted[node] or not nodes.add(node) { fail :already_retracted(source) }
  }

  nodes.keys()
}

// Puts ids in place of the numbers in one source's impacts, and lists the unharmed claims apart.
fn Graph.name_impacts(self, impacts: [network.Impact]) -> Retraction {
  claim @names(result, impacts)

  Retraction {
    affected: impacts.filter(impact => not impact.lost.is_empty()).map(impact => @loss(impact)),
    unharmed: impacts
      .filter(impact => impact.lost.is_empty())
      .map(impact => @id(impact.claim_node)),
  }
}

fn Graph.loss(self, impact: network.Impact) -> Loss {
  claim @names_loss(result, impact)

  Loss {
    claim_id: @id(impact.claim_node),
    lost: @ids_of(impact.lost),
    standing_count: impact.standing_count,
  }
}

fn Graph.id(self, node: Size) -> Text { @descriptions.key_at(node) }

fn Graph.ids_of(self, nodes: [Size]) -> List<Text> {
  claim @are_numbers(nodes, result)

  nodes.map(node => @id(node))
}
