import random
import ./walk

test "going back brings in what each turn cut off" {
  links: List<List<Size>> = [[1, 2], [3], [3, 4], [5, 1], [], [], [5]]
  schedule = Schedule.new(List.filled(7, false), [2, 6, 1])
  var rewind = Rewind.new(links, schedule, 0, earliest: 0)
  expect rewind.nodes == [0]
  expect rewind.step(links, schedule) and rewind.turn == 2 and rewind.nodes == [0, 1, 3, 5]
  expect rewind.step(links, schedule) and rewind.turn == 0 and rewind.nodes == [0, 1, 3, 5, 2, 4]
  expect not rewind.step(links, schedule)
}

test "each step finds what searches before and after its turn would" (seed: u64) {
  var rng = random.new(seed), order: List<Size> = List.filled_by(18, n => n + 2)
  links: List<List<Size>> =
    List.filled_by(20, _ => List.filled_by(rng.below(4), _ => Size(rng.below(20))))
  rng.shuffle(edit order)
  order.truncate(rng.below(19))
  earliest = Size(rng.below(order.size + 1))

  var is_blocked = List.filled_by(20, node => node == 1)
  schedule = Schedule.new(is_blocked, order)
  var rewind = Rewind.new(links, schedule, 0, earliest)
  walk.set_each(edit is_blocked, order, true)
  expect rewind.nodes == walk.search(links, is_blocked, 0).nodes

  for turn in reverse earliest..order.size {
    is_blocked[order[turn]] = false
    if not walk.search(links, is_blocked, 0).nodes.has(order[turn]) { continue }
    kept = copy rewind.nodes
    cut_off = walk.search(links, is_blocked, order[turn]).nodes.filter(node => not kept.has(node))
    expect rewind.step(links, schedule)
    expect rewind.turn == turn and rewind.nodes == kept + cut_off
  }

  expect not rewind.step(links, schedule)
}
