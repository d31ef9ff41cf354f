// Five articles back the claim "cracks", and all of them go back to the origin "tip".
fn rumor() -> Graph {
  var graph = Graph.new()
  graph.add(:claim, "cracks", "The bridge has cracks")
  graph.add(:origin, "tip")
  for article in ["a", "b", "c", "d", "e"] {
    graph.add(:report, article)
    graph.cite("cracks", article)
  }

  for (from, to) in [("a", "b"), ("b", "c"), ("c", "a"), ("c", "tip"), ("d", "tip"), ("e", "d")] {
    graph.cite(from, to)
  }

  graph
}

// The claim "c" cites "b" and then "a". The ids, the order of the records and the trails' last
// citations would all put "a" first.
fn tie() -> Graph {
  var graph = Graph.new()
  graph.add(:claim, "c")
  for id in ["a", "b"] { graph.add(:report, id) }
  for id in ["x", "y", "z"] { graph.add(:origin, id) }
  for (from, to) in [("a", "x"), ("a", "y"), ("b", "z"), ("b", "y"), ("c", "b"), ("c", "a")] {
    graph.cite(from, to)
  }

  graph
}

// The claim "c" has two of its three origins through "wire" alone.
fn shared_wire() -> Graph {
  var graph = Graph.new()
  graph.add(:claim, "c")
  for id in ["a", "b", "wire"] { graph.add(:report, id) }
  for id in ["x", "y", "z"] { graph.add(:origin, id) }
  for (from, sources) in [("c", "a b a"), ("a", "wire z"), ("b", "wire"), ("wire", "y x")] {
    for to in sources.words() { graph.cite(from, to) }
  }

  graph
}

// Records and citations

test "records can be read back" {
  graph = rumor()
  expect graph.get("cracks")
    == Record { kind: :claim, description: "The bridge has cracks", is_retracted: false }
  expect graph.get("Cracks") is none
  expect graph.ids(:report) == ["a", "b", "c", "d", "e"]
}

test "a mistake is refused, and changes nothing" {
  var graph = rumor()
  expect graph.add(:origin, "a") fails :duplicate_id("a")
  expect graph.cite("x", "a") fails :unknown_id("x")
  expect graph.cite("a", "x") fails :unknown_id("x")
  expect graph.cite("tip", "a") fails :origin_cites("tip")
  expect graph.cite("a", "cracks") fails :claim_is_cited("cracks")
  expect graph.origins("x") fails :unknown_id("x")
  expect graph.trails("x") fails :unknown_id("x")
  expect graph.retract("x") fails :unknown_id("x")
  expect graph.retract("cracks") fails :not_a_source("cracks")
  expect graph.retract_each(["a", "x", "cracks"]) fails :unknown_id("x")
  expect graph.retract_each(["a", "cracks", "a"]) fails :not_a_source("cracks")
  expect graph.retract_each(["a", "b", "a", "x"]) fails :already_retracted("a")
  expect graph.mark_retracted("cracks") fails :not_a_source("cracks")
  expect graph == rumor()
}

test "an id that looks the same as an earlier one is refused, and changes nothing" {
  var graph = Graph.new()
  graph.add(:origin, "caf\u{e9}")
  earlier = copy graph
  expect graph.add(:report, "cafe\u{301}") fails :look_alike("cafe\u{301}", "caf\u{e9}")
  expect graph == earlier

  graph.add(:origin, "cafe")
  graph.add(:origin, "Caf\u{e9}")
  graph.add(:origin, "Smith memo")
  expect graph.add(:origin, "Smith\u{a0}memo") fails :look_alike("Smith\u{a0}memo", "Smith memo")
  graph.add(:origin, "Smithmemo")
}

test "add takes the arrows and the unprintable ids that a file can't have" {
  var graph = rumor()
  id = each("o\u{200f}", "o\u{1b}", "r->tip")
  graph.add(:report, id, "Seen -> tip")
  expect graph.get(id)?.description == "Seen -> tip"
}

test "an id that begins with # can be added and cited, though a file can't have it" {
  var graph = Graph.new()
  graph.add(:claim, "c")
  graph.add(:origin, "#1")
  graph.cite("c", "#1")
  expect graph.origins("c") == ["#1"]
}

test "a citation that's repeated leaves nothing more to search" {
  var graph = rumor()
  graph.cite("d", "tip")
  expect graph == rumor()
}

// Origins and trails

test "five articles that repeat one rumor are one source" {
  expect rumor().origins("cracks") == ["tip"]
  expect rumor().trails("cracks") == [Trail { origin: "tip", ids: ["cracks", "c", "tip"] }]
}

test "five articles with a witness each are five sources" {
  var graph = Graph.new()
  graph.add(:claim, "cracks")
  for n in 1..=5 {
    graph.add(:report, "article{n}")
    graph.add(:origin, "witness{n}")
    graph.cite("cracks", "article{n}")
    graph.cite("article{n}", "witness{n}")
  }

  expect graph.origins("cracks") == ["witness1", "witness2", "witness3", "witness4", "witness5"]
}

test "a source can be traced too" {
  expect rumor().trails("a") == [Trail { origin: "tip", ids: ["a", "b", "c", "tip"] }]
  expect rumor().trails("tip") == [Trail { origin: "tip", ids: ["tip"] }]
}

test "of equally short trails, the one with the earlier citation where they part wins" {
  var graph = tie()
  expect graph.trails("c").map(trail => trail.ids.join(" ")) == ["c b z", "c b y", "c a x"]

  // A citation that's repeated keeps its first place.
  graph.cite("c", "b")
  expect graph.trails("c") == tie().trails("c")
}

// Retractions

test "a circle can't keep a claim alive once its origin is retracted" {
  var graph = rumor()
  loss = Loss { claim_id: "cracks", lost: ["tip"], standing_count: 0 }
  expect graph.retract("tip") == Retraction { affected: [loss], unharmed: [] }
  expect graph.origins("cracks").is_empty()
  expect graph.retract("tip") fails :already_retracted("tip")
}

test "a claim keeps an origin until its last trail there is cut" {
  var graph = rumor()
  expect graph.retract("c") == Retraction { affected: [], unharmed: ["cracks"] }
  expect graph.trails("cracks") == [Trail { origin: "tip", ids: ["cracks", "d", "tip"] }]
  expect graph.retract("d").affected
    == [Loss { claim_id: "cracks", lost: ["tip"], standing_count: 0 }]
}

test "lost origins are listed in the order that the claim had them" {
  var graph = tie()
  graph.mark_retracted("a")
  expect graph.retract("b").affected
    == [Loss { claim_id: "c", lost: ["z", "y"], standing_count: 0 }]
}

test "retracting no sources changes nothing" {
  var graph = rumor()
  expect graph.retract_each([]).is_empty()
  expect graph == rumor()
}

test "citing a source after its retraction gives no support" {
  var graph = rumor()
  graph.mark_retracted("d")
  graph.add(:claim, "closure")
  graph.cite("closure", "d")
  expect graph.origins("closure").is_empty()
}

// Explanations

test "an explanation foretells a retraction, and changes nothing" {
  graph = shared_wire()
  expect graph.explain("c") == Explanation {
    origins: ["z", "y", "x"],
    citations: [:report("a", ["z", "y", "x"]), :report("b", ["y", "x"])],
    weak_points: [
      WeakPoint { report_id: "wire", lost: ["y", "x"], standing_count: 1 },
      WeakPoint { report_id: "a", lost: ["z"], standing_count: 2 },
    ],
    dead_ends: [],
  }

  expect graph == shared_wire()
  var later = copy graph
  expect later.retract("wire").affected
    == [Loss { claim_id: "c", lost: ["y", "x"], standing_count: 1 }]
}

test "only a claim can be explained" {
  expect shared_wire().explain("wire") fails :not_a_claim("wire")
  expect shared_wire().explain("x") fails :not_a_claim("x")
  expect shared_wire().explain("zz") fails :unknown_id("zz")
}

test "a claim that has support can have a dead end too, until the circle cites something else" {
  var graph = shared_wire()
  for id in ["p", "q"] { graph.add(:report, id) }
  for (from, to) in [("wire", "q"), ("q", "p"), ("p", "q")] { graph.cite(from, to) }
  expect graph.explain("c").dead_ends == [:circle(["p", "q"])]
  graph.cite("p", "z")
  expect graph.explain("c").dead_ends.is_empty()
  graph.mark_retracted("z")
  expect graph.explain("c").dead_ends == [:retracted("z", ["a", "p"])]
}
