// Finds what one node leads to at each turn, when a node is blocked in every turn.
//
// A search can't be told that a node has gone, but it can go on from one that has come back. So
// this starts after the last turn and goes back in time, and all the turns cost one search.

part proofs/rewind

import ./walk

// `order[t]` is blocked in turn t. `turns[n]` is the last turn that begins with n open. That's -1
// if it's blocked from the start, and the number of turns if it never is.
pub type Schedule { pub readonly order: List<Size>, pub readonly turns: List<Int> }
  claim every turn, node in @order { node < @turns.size and @turns[node] == turn }
  claim every node, turn in @turns {
    -1 <= turn <= @order.size and if 0 <= turn < @order.size { @order[turn] == node }
  }

// Which nodes are blocked as this turn begins.
pub spec fn Schedule.blocked(self, turn: Int) -> [Bool] {
  claim result.size == @turns.size
  claim every node in 0..@turns.size { result[node] == (@turns[node] < turn) }

  @turns.map(last_turn => last_turn < turn)
}

pub fn Schedule.new(is_blocked: [Bool], order: [Size]) -> Schedule {
  proved require walk.has_no_repeats(order)
  proved require every node in order { walk.is_open(is_blocked, node) }
  claim result.order == order and result.blocked(0) == is_blocked

  var turns: List<Int> = is_blocked.map(blocked => if blocked { -1 } else { order.size })
  for turn, node in order {
    invariant every each, last_turn in turns {
      if is_blocked[each] {
        last_turn == -1
      } else {
        last_turn == order.size or (0 <= last_turn < turn and order[last_turn] == each)
      }
    }

    turns[node] = turn
  }

  Schedule { order, turns }
}

// `nodes` has all that the start leads to as `turn` begins. `seen` also has the nodes that they
// point to and that an earlier turn blocks, back to `earliest`, and `waiting` has those turns.
pub type Rewind {
  pub readonly earliest: Size,
  pub readonly turn: Size,
  pub readonly nodes: List<Size>,
  seen: Set<Size>,
  waiting: Heap<Size>,
}

// The list has just the nodes that the start leads to, once each.
pub spec fn is_reach(nodes: [Size], links: [List<Size>], is_blocked: [Bool], start: Size) -> Bool {
  walk.has_no_repeats(nodes)
    and (every node in nodes { node < is_blocked.size })
    and every node: Size {
      nodes.has(node) == walk.leads(links, is_blocked, start, node)
    }
}

// It's a search of this graph, with nothing left to do in its turn.
pub spec fn Rewind.is_from(self, links: [List<Size>], schedule: Schedule, start: Size) -> Bool {
  opaque
  @is_sound(links, schedule, start) and @is_expanded(links, schedule, @nodes.size)
}

// Begins after the last turn, from a node that's never blocked.
pub fn Rewind.new(links: [List<Size>], schedule: Schedule, start: Size, earliest: Size) -> Rewind {
  proved require walk.is_graph(links, schedule.blocked(0)) and earliest <= schedule.order.size
  proved require walk.is_open(schedule.blocked(schedule.order.size), start)
  claim terminates
  claim never panics
  claim result.is_from(links, schedule, start)
  claim result.earliest == earliest and result.turn == schedule.order.size
  claim is_reach(result.nodes, links, schedule.blocked(result.turn), start)

  var rewind = Rewind {
    earliest,
    turn: schedule.order.size,
    nodes: [start],
    seen: Set.of([start]),
    waiting: Heap(),
  }

  proof walk.first_link(links, schedule.blocked(rewind.turn), start, start)
  rewind.spread(links, schedule)
  proof has_its_reach(rewind, links, schedule, start)
  rewind
}

// Goes back to the latest turn that blocked a node which the start led to, or returns false if
// there's none. All that the turn cut off is added to `nodes`, nearest to the blocked node first.
pub fn Rewind.step(edit self, links: [List<Size>], schedule: Schedule) -> Bool {
  proved require @nodes.size > 0 and @is_from(links, schedule, @nodes[0])
  claim terminates
  claim never panics
  claim @is_from(links, schedule, (old @nodes)[0]) and @earliest == old @earliest
  claim (old @nodes).is_prefix_of(@nodes)
  claim if result {
    @earliest <= @turn < old @turn <= schedule.order.size
      and @nodes.has(schedule.order[@turn])
      and is_reach(@nodes, links, schedule.blocked(@turn), @nodes[0])
      and is_reach(old @nodes, links, schedule.blocked(@turn + 1), @nodes[0])
  } else {
    @turn == old @turn
      and @nodes == old @nodes
      and is_reach(@nodes, links, schedule.blocked(@earliest), @nodes[0])
  }

  // The turns that it passed over blocked nothing that the start led to.
  claim every turn in (if result { @turn + 1 } else { @earliest })..old @turn {
    turn < schedule.order.size
      and not walk.leads(links, schedule.blocked(turn), @nodes[0], schedule.order[turn])
  }

  spec earlier = self
  spec start = @nodes[0]
  turn = @waiting.pop(is_later) else {
    proof nothing_changes_until(earlier, links, schedule, start, @earliest)
    return false
  }

  prove earlier.waiting.items().count_of(turn) > 0
  proof nothing_changes_until(earlier, links, schedule, start, turn + 1)
  proof comes_back(earlier, links, schedule, start, turn)
  @turn = turn
  @nodes.push(schedule.order[turn])
  @spread(links, schedule)
  proof has_its_reach(self, links, schedule, start)
  true
}

// Adds whatever the last node leads to that's new.
fn Rewind.spread(edit self, links: [List<Size>], schedule: Schedule) {
  proved require @nodes.size > 0 and @is_sound(links, schedule, @nodes[0])
  proved require @is_expanded(links, schedule, @nodes.size - 1)
  claim terminates
  claim never panics
  claim @is_from(links, schedule, (old @nodes)[0]) and (old @nodes).is_prefix_of(@nodes)
  claim @turn == old @turn and @earliest == old @earliest

  spec start = @nodes[0]
  var next: Size = @nodes.size - 1
  while next < @nodes.size {
    invariant @is_sound(links, schedule, start) and @is_expanded(links, schedule, next)
    decreases links.size - next

    proof pigeonhole_in_range(@nodes, node => Int(node), 0, links.size)
    from = @nodes[next]
    for done, to in links[from] {
      invariant next < @nodes.size and @nodes[next] == from and (old @nodes).is_prefix_of(@nodes)
      invariant @is_sound(links, schedule, start) and @is_expanded(links, schedule, next)
      invariant every node in links[from][..done] { @is_accounted_for(schedule, node) }

      @meet(proof_only(links), schedule, proof_only(from), to)
    }

    next += 1
  }
}

// Follows the link between these two nodes.
fn Rewind.meet(
  edit self,
  links: ProofOnly<[List<Size>]>,
  schedule: Schedule,
  from: ProofOnly<Size>,
  to: Size,
) {
  proved require @nodes.size > 0 and @is_sound(links, schedule, @nodes[0])
  proved require @nodes.has(from) and walk.is_link(links, from, to)
  claim never panics
  claim @is_sound(links, schedule, (old @nodes)[0]) and (old @nodes).is_prefix_of(@nodes)
  claim @turn == old @turn and @earliest == old @earliest
  claim @is_accounted_for(schedule, to) and every node in old @seen { @seen.has(node) }

  last_turn = schedule.turns[to]
  if last_turn < @earliest or not @seen.add(to) { return }
  if last_turn >= @turn {
    proof walk.one_more_link(links, schedule.blocked(@turn), @nodes[0], from, to)
    @nodes.push(to)
  } else {
    @waiting.push(last_turn, is_later)
  }
}

fn is_later(a: Size, b: Size) -> Bool { a > b }
