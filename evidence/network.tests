fn network_of(kinds: [Kind], citations: [(Size, Size)]) -> Network {
  var network = Network.new()
  for kind in kinds { _ = network.add(kind) }
  for (from, to) in citations { network.cite(from, to) }
  network
}

test "an origin counts once, however many routes lead to it" {
  network =
    network_of([:claim, :report, :report, :origin], [(0, 1), (0, 2), (1, 3), (2, 3), (2, 3)])
  expect network.origins(0) == [3]
  expect network.trails(0).map(trail => trail.nodes) == [[0, 1, 3]]
}

test "a circle of reports has no origin of its own" {
  network = network_of([:claim, :report, :report, :origin], [(0, 1), (1, 2), (2, 1), (2, 2)])
  expect network.origins(0).is_empty() and network.trails(0).is_empty()
}

test "separate origins are listed nearest first" {
  network = network_of([:claim, :report, :origin, :origin], [(0, 1), (1, 2), (0, 3)])
  expect network.origins(0) == [3, 2]
  expect network.trails(0).map(trail => trail.nodes) == [[0, 3], [0, 1, 2]]
}

test "a circle doesn't outlive its origin" {
  var network = network_of([:claim, :report, :report, :origin], [(0, 1), (1, 2), (2, 1), (2, 3)])
  expect network.retract(3) == [Impact { claim_node: 0, lost: [3], standing_count: 0 }]
  expect network.origins(0).is_empty()
}

test "a separate trail to the same origin keeps it standing" {
  var network = network_of([:claim, :report, :report, :origin], [(0, 1), (0, 2), (1, 3), (2, 3)])
  expect network.retract(1) == [Impact { claim_node: 0, lost: [], standing_count: 1 }]
  expect network.trails(0) == [Trail { origin: 3, nodes: [0, 2, 3] }]
  expect network.retract(2) == [Impact { claim_node: 0, lost: [3], standing_count: 0 }]
}

test "a retraction doesn't reach through an earlier one" {
  var network = network_of([:claim, :report, :origin], [(0, 1), (1, 2)])
  network.mark_retracted(1)
  expect network.retract(1).is_empty() and network.retract(2).is_empty()
}

test "a claim that's searched for an early source is listed in order for a later one" {
  var network = network_of(
    [:claim, :claim, :report, :report, :origin, :origin],
    [(0, 3), (1, 2), (1, 3), (2, 4), (3, 5), (3, 4)],
  )
  expect network.retract_each([2, 3, 4]) == [
    [Impact { claim_node: 1, lost: [], standing_count: 2 }],
    [
      Impact { claim_node: 0, lost: [5, 4], standing_count: 0 },
      Impact { claim_node: 1, lost: [5, 4], standing_count: 0 },
    ],
    [],
  ]
  expect network.is_retracted == [false, false, true, true, true, false]
}
