part of changes

// The proof that a count of changes is the true fewest.

// No way from one arch to another takes fewer changes than `fewest` says. `arches` has each arch on
// the way, and `made` the changes between them.
pub proof fn none_is_shorter(arches: [Layout], made: [Change]) {
  require arches.size == made.size + 1
  require every i, change in made {
    change.made_to(arches[i]) returns _ and identical(change.made_to(arches[i]), arches[i + 1])
  }

  claim if fewest(arches[0], arches[made.size]) returns count { count <= made.size }

  none_is_shorter_from(arches, made, 0)
}

proof fn none_is_shorter_from(arches: [Layout], made: [Change], at: Int) {
  require arches.size == made.size + 1, 0 <= at <= made.size
  require every i, change in made {
    change.made_to(arches[i]) returns _ and identical(change.made_to(arches[i]), arches[i + 1])
  }

  claim counted(arches[at], arches[made.size]) <= made.size - at
  decreases made.size - at

  if at == made.size {
    same_takes_none(arches[at])
  } else {
    none_is_shorter_from(arches, made, at + 1)
    saves_at_most_one(made[at], arches[at], arches[at + 1], arches[made.size])
  }
}

spec fn counted(from: Layout, to: Layout) -> Int {
  own_changes(from.chain, to.chain, from.pile_size) - in_order(from.chain, to.chain)
}

// What the wedges before this id take, if each has to be put in its place.
spec fn own_changes(from: [Placed], to: [Placed], end: Int) -> Int {
  decreases end

  if end <= 0 { return 0 }
  own_changes(from, to, end - 1) + changes_for(way_up(from, end - 1), way_up(to, end - 1))
}

// The most wedges that come in the same order in both, by whether their last ones match.
spec fn in_order(from: [Placed], to: [Placed]) -> Int {
  claim 0 <= result <= min(from.size, to.size)
  decreases from.size + to.size

  if from.is_empty() or to.is_empty() { return 0 }
  (a, b) = (from.size - 1, to.size - 1)
  if from[a].id == to[b].id { return in_order(from[..a], to[..b]) + 1 }
  max(in_order(from[..a], to), in_order(from, to[..b]))
}

proof fn same_takes_none(order: Layout) {
  claim counted(order, order) <= 0

  each_takes_one(order.chain, order.pile_size)
}

proof fn each_takes_one(chain: [Placed], end: Int) {
  claim own_changes(chain, chain, end) <= chain.count(it => it.id < end)
  decreases end

  if end > 0 { each_takes_one(chain, end - 1) }
}

// A change either saves its own wedge a change or gets one more wedge in order, and never both.
proof fn saves_at_most_one(change: Change, before: Layout, after: Layout, to: Layout) {
  require identical(change.made_to(before), after)
  claim counted(before, to) <= counted(after, to) + 1

  id = change.id
  prove layout.without(before.chain, id) == layout.without(after.chain, id) or change.deed is :flip
  prove every other: Int {
    other == id or way_up(before.chain, other) == way_up(after.chain, other)
  }

  only_its_own(before.chain, after.chain, to.chain, id, before.pile_size)

  // A flip leaves the order alone, and any other change leaves that of all the other wedges.
  if change.deed is not :flip {
    one_wedge_adds_one(before.chain, to.chain, id)
    one_wedge_adds_one(after.chain, to.chain, id)
    prove after.chain.count(it => it.id == id) <= 1
  }
}

// What the other wedges take stays the same.
proof fn only_its_own(before: [Placed], after: [Placed], to: [Placed], id: Int, end: Int) {
  require every other: Int { other == id or way_up(before, other) == way_up(after, other) }
  claim own_changes(before, to, end) - own_changes(after, to, end)
    == if 0 <= id < end {
      changes_for(way_up(before, id), way_up(to, id))
        - changes_for(way_up(after, id), way_up(to, id))
    } else {
      0
    }

  decreases end

  if end > 0 { only_its_own(before, after, to, id, end - 1) }
}

// The last wedge of either arch accounts for at most one of those that are in order.
proof fn last_adds_one(from: [Placed], to: [Placed]) {
  claim if from.size > 0 {
    0 <= in_order(from, to) - in_order(from[..from.size - 1], to) <= 1
  }

  claim if to.size > 0 {
    0 <= in_order(from, to) - in_order(from, to[..to.size - 1]) <= 1
  }

  decreases from.size + to.size

  if from.is_empty() or to.is_empty() { return }
  last_adds_one(from[..from.size - 1], to)
  last_adds_one(from, to[..to.size - 1])
}

// So does any other wedge, wherever it is.
proof fn one_wedge_adds_one(from: [Placed], to: [Placed], id: Int) {
  claim 0
    <= in_order(from, to) - in_order(layout.without(from, id), to)
    <= from.count(it => it.id == id)
  decreases from.size + to.size

  if from.is_empty() or to.is_empty() { return }
  (a, b) = (from.size - 1, to.size - 1)
  one_wedge_adds_one(from[..a], to[..b], id)
  one_wedge_adds_one(from[..a], to, id)
  one_wedge_adds_one(from, to[..b], id)
  last_adds_one(from, to)
}
