// Lemmas about support.

part of network

// These would be the record's origins, once each, if just those records were retracted.
spec fn Network.are_origins(self, nodes: [Size], is_retracted: [Bool], node: Size) -> Bool {
  walk.has_no_repeats(nodes) and every origin: Size {
    nodes.has(origin)
      == (@is_kind(origin, :origin) and walk.leads(@cites, is_retracted, node, origin))
  }
}

// A list that has each of a record's origins once is as long as their count.
proof fn list_has_count(network: Network, node: Size, origins: [Size]) {
  require walk.has_no_repeats(origins)
  require every origin: Size { origins.has(origin) == network.supports(origin, node) }
  claim origins.size == network.origin_count(node)

  counted = range_list(0, network.kinds.size)
    .filter(origin => origin >= 0 and network.supports(origin, node))
  listed = origins.map(origin => Int(origin))
  prove every origin in origins { counted.has(origin) } by {
    prove range_list(0, network.kinds.size)[origin] == origin
  }

  pigeonhole(listed, origin => origin, counted)
  pigeonhole(counted, origin => origin, listed)
}

// A count is 0 just when no origin is left.
pub proof fn count_shows_support(network: Network, node: Size) {
  claim (network.origin_count(node) > 0) == any origin: Size { network.supports(origin, node) }
}
