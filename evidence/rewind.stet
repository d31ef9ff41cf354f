// Finds what one node leads to at each turn, when a node is blocked in every turn.
//
// A search can't be told that a node has gone, but it can go on from one that has come back. So
// this starts after the last turn and goes back in time, and all the turns together cost one
// search.

// `order[t]` is blocked in turn t. `turns[n]` is the last turn that begins with n open. That's -1
// if it's blocked from the start, and the number of turns if it never is.
pub type Schedule { pub readonly order: List<Size>, pub readonly turns: List<Int> }

pub fn Schedule.new(is_blocked: [Bool], order: [Size]) -> Schedule {
  var turns: List<Int> = is_blocked.map(blocked => if blocked { -1 } else { order.size })
  for turn, node in order { turns[node] = turn }
  Schedule { order, turns }
}

// `nodes` has all that the start leads to as `turn` begins. `seen` also has the nodes that they
// point to and that an earlier turn blocks, back to `earliest`, and `waiting` has those turns.
pub type Rewind {
  pub readonly earliest: Size,
  pub readonly turn: Size,
  pub readonly nodes: List<Size>,
  seen: Set<Size>,
  waiting: Heap<Size>,
}

// Begins after the last turn, from a node that's never blocked.
pub fn Rewind.new(links: [List<Size>], schedule: Schedule, start: Size, earliest: Size) -> Rewind {
  var rewind = Rewind {
    earliest,
    turn: schedule.order.size,
    nodes: [],
    seen: Set(),
    waiting: Heap(),
  }

  rewind.seen.add(start)
  rewind.spread(links, schedule, start)
  rewind
}

// Goes back to the latest turn that blocked a node which the start led to, or returns false if
// there's none. All that the turn cut off is added to `nodes`, nearest to the blocked node first.
pub fn Rewind.step(edit self, links: [List<Size>], schedule: Schedule) -> Bool {
  @turn = @waiting.pop(is_later) else return false
  @spread(links, schedule, schedule.order[@turn])
  true
}

// Adds a node, and then whatever it leads to that's new.
fn Rewind.spread(edit self, links: [List<Size>], schedule: Schedule, first: Size) {
  var next = @nodes.size
  @nodes.push(first)
  while next < @nodes.size {
    from = @nodes[next]
    for to in links[from] {
      last_turn = schedule.turns[to]
      if last_turn < @earliest or not @seen.add(to) { continue }
      if last_turn >= @turn { @nodes.push(to) } else { @waiting.push(last_turn, is_later) }
    }

    next += 1
  }
}

fn is_later(a: Size, b: Size) -> Bool { a > b }
