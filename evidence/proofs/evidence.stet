// Lemmas that carry facts about numbered records over to their ids.

part of evidence

// A count is 0 just when no origin is left.
proof fn count_shows_support(graph: Graph, id: Str) {
  claim (graph.origin_count(id) > 0) == any origin: Text { graph.supports(origin, id) }

  if graph.descriptions.position(id) is some(node) {
    network.count_shows_support(graph.network, node)
    prove every origin: Size {
      if graph.network.supports(origin, node) {
        graph.supports(graph.descriptions.key_at(origin), id)
      }
    }
  }
}
