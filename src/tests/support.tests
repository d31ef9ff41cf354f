// What `claims` and `trace` print.

import server/scenarios
import ../main { run_on }
import ./helpers { bridge, prints }

test "claims counts the origins of each claim" with scenarios {
  expected = """
    cracks (The bridge has cracks): 1 independent origin
    closure (The bridge will close in May): 3 independent origins
    bribe (The inspector took a bribe): 0 independent origins
    """

  expect run_on(bridge, "claims FILE") == prints(expected)
}

test "trace shows a trail to each origin" with scenarios {
  expected = """
    closure (The bridge will close in May): 3 independent origins
      memo (The city engineer's memo)
        closure -> memo
      mayor (An interview with the mayor)
        closure -> gazette -> mayor
      tip (An anonymous forum post)
        closure -> radio -> courier -> herald -> wiki -> blog -> tip
    """

  expect run_on(bridge, "trace FILE closure") == prints(expected)
}

test "a report or an origin can be traced too" with scenarios {
  records = """
    claim c
    report r The Herald
    origin memo A memo
    origin tip
    cite c -> r
    cite r -> tip memo
    retract tip
    """

  (id, expected) = each(
    ("r", "r (The Herald): 1 independent origin\n  memo (A memo)\n    r -> memo"),
    ("memo", "memo (A memo): 1 independent origin\n  memo (A memo)\n    memo"),
    ("tip", "tip [retracted]: 0 independent origins"),
  )

  expect run_on("{records}\n", "trace FILE {id}") == prints(expected)
}

test "a retraction in the file is applied" with scenarios {
  later = "{bridge}retract blog\n"
  expect run_on(later, "trace FILE cracks")
    == prints("cracks (The bridge has cracks): 0 independent origins")
  expect run_on(later, "trace FILE blog")
    == prints("blog (The Roadwatch blog) [retracted]: 0 independent origins")
}

// Each claim c0, c1... has all the origins through "wire" alone. Each of d0, d1... cites "wire",
// and the origins directly too.
fn wire_story(origins: [Text], claim_count: Int) -> Text {
  var text = "report wire\ncite wire -> {origins.join(" ")}\n"
  for origin in origins { text.add("origin {origin}\n") }
  for i in 0..claim_count {
    text.add("claim c{i}\ncite c{i} -> wire\n")
    text.add("claim d{i}\ncite d{i} -> wire {origins.join(" ")}\n")
  }

  text
}

test "a long answer leaves out no claim, origin or trail" with scenarios {
  origins = List.filled_by(each(2, 120), i => "o{i}")
  claim_count = each(2, 120)
  count = "{origins.size} independent origins"
  counts = List.filled_by(claim_count, i => "c{i}: {count}\nd{i}: {count}")
  trails = origins.map(origin => "  {origin}\n    c0 -> wire -> {origin}")
  affected =
    List.filled_by(claim_count, i => "  c{i} loses {origins.join(", ")}, and is now unsupported")
  unharmed = List.filled_by(claim_count, i => "  d{i} led to wire, but loses no origin")
  retraction = """
    Retracting wire affects {claim_count} claims.
    {affected.join("\n")}
    {unharmed.join("\n")}
    The file is unchanged. To make this last, add the line: retract wire
    """

  story = wire_story(origins, claim_count)
  expect run_on(story, "claims FILE") == prints(counts.join("\n"))
  expect run_on(story, "trace FILE c0") == prints("c0: {count}\n{trails.join("\n")}")
  expect run_on(story, "retract FILE wire") == prints(retraction)
}
