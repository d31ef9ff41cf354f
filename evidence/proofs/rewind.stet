// What holds throughout a rewind, and what that shows about trails.

part of rewind

spec fn Rewind.is_sound(self, links: [List<Size>], schedule: Schedule, start: Size) -> Bool {
  walk.is_graph(links, schedule.blocked(0))
    and @earliest <= @turn <= schedule.order.size
    and @nodes.size > 0
    and @nodes[0] == start
    and walk.has_no_repeats(@nodes)
    and (every node in @nodes {
      @seen.has(node) and walk.leads(links, schedule.blocked(@turn), start, node)
    })
    and (every node: Size {
      if @seen.has(node) {
        node < schedule.turns.size
          and schedule.turns[node] >= @earliest
          and @nodes.has(node) == (schedule.turns[node] >= @turn)
          and (@nodes.has(node) or any from in @nodes { walk.is_link(links, from, node) })
      }
    })
    and is_heap(@waiting.items(), (a, b) => a > b)
    and every turn: Size {
      @waiting.items().count_of(turn)
        == if @earliest <= turn < @turn and @seen.has(schedule.order[turn]) { 1 } else { 0 }
    }
}

// The node has been seen, unless it's blocked in every turn that's asked about.
spec fn Rewind.is_accounted_for(self, schedule: Schedule, node: Size) -> Bool {
  @seen.has(node) or not walk.is_open(schedule.blocked(@earliest), node)
}

// The links of the first `count` nodes have all been followed.
spec fn Rewind.is_expanded(self, links: [List<Size>], schedule: Schedule, count: Int) -> Bool {
  every i in 0..min(count, @nodes.size) {
    every to: Size {
      if walk.is_link(links, @nodes[i], to) { @is_accounted_for(schedule, to) }
    }
  }
}

// What's reached in one turn was reached in every earlier one.
proof fn led_earlier(
  links: [List<Size>],
  schedule: Schedule,
  earlier: Int,
  later: Int,
  from: Size,
  to: Size,
) {
  require earlier <= later, walk.leads(links, schedule.blocked(later), from, to)
  claim walk.leads(links, schedule.blocked(earlier), from, to)
}

// Going back makes no difference until it comes to a turn that's waiting.
proof fn nothing_changes_until(
  rewind: Rewind,
  links: [List<Size>],
  schedule: Schedule,
  start: Size,
  turn: Int,
) {
  require rewind.is_from(links, schedule, start), rewind.earliest <= turn <= rewind.turn
  require every each in rewind.waiting.items() { each < turn }
  claim is_reach(rewind.nodes, links, schedule.blocked(turn), start)
  claim every each in turn..rewind.turn {
    not walk.leads(links, schedule.blocked(each), start, schedule.order[each])
  }

  prove rewind.is_sound(links, schedule, start)
  prove every node: Size {
    if rewind.seen.has(node) and schedule.turns[node] >= turn { rewind.nodes.has(node) }
  }

  prove every node in rewind.nodes { walk.leads(links, schedule.blocked(turn), start, node) }

  prove every node: Size {
    if walk.leads(links, schedule.blocked(turn), start, node) { rewind.nodes.has(node) }
  }

  prove every each in turn..rewind.turn {
    not walk.leads(links, schedule.blocked(each), start, schedule.order[each])
  } by {
    if walk.leads(links, schedule.blocked(each), start, schedule.order[each]) {
      led_earlier(links, schedule, turn, each, start, schedule.order[each])
    }
  }
}

// Only earlier turns are waiting, so a rewind has all that's reached in its own.
proof fn has_its_reach(rewind: Rewind, links: [List<Size>], schedule: Schedule, start: Size) {
  require rewind.is_from(links, schedule, start)
  claim is_reach(rewind.nodes, links, schedule.blocked(rewind.turn), start)

  nothing_changes_until(rewind, links, schedule, start, rewind.turn)
}

// A turn that's waiting began with its node in reach, and all that has been reached since.
proof fn comes_back(
  rewind: Rewind,
  links: [List<Size>],
  schedule: Schedule,
  start: Size,
  turn: Size,
) {
  require rewind.is_sound(links, schedule, start), rewind.waiting.items().count_of(turn) > 0
  claim every node in rewind.nodes { walk.leads(links, schedule.blocked(turn), start, node) }
  claim walk.leads(links, schedule.blocked(turn), start, schedule.order[turn])

  prove every node in rewind.nodes { walk.leads(links, schedule.blocked(turn), start, node) } by {
    led_earlier(links, schedule, turn, rewind.turn, start, node)
  }

  prove every from in rewind.nodes {
    if walk.is_link(links, from, schedule.order[turn]) {
      walk.leads(links, schedule.blocked(turn), start, schedule.order[turn])
    }
  } by {
    walk.one_more_link(links, schedule.blocked(turn), start, from, schedule.order[turn])
  }
}
