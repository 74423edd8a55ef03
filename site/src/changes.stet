// The changes that a player can make to an arch, and the fewest that turn one arch into another.
import ./layout { Layout, Placed }

// `put` moves a wedge to this position, or adds it there if it's in the pile.
pub type Deed = put(Int) | flip | take_out

pub data Change { id: Int, deed: Deed }

pub fn Change.made_to(self, order: Layout) -> Layout {
  var changed = copy order
  match @deed {
    :put(position) => changed.put(@id, position)
    :flip => changed.flip(@id)
    :take_out => changed.take_out(@id)
  }

  changed
}

// Each wedge is dealt with by itself, except that those which are already in order needn't move.
pub fn fewest(from: Layout, to: Layout) -> Int {
  claim result == counted(from, to)

  var count = 0
  for id in 0..from.pile_size {
    invariant count == own_changes(from.chain, to.chain, id)

    count += changes_for(way_up(from.chain, id), way_up(to.chain, id))
  }

  count - most_in_order(from.chain, to.chain)
}

// Whether one of the shortest ways between two arches goes through this one.
pub fn is_on_the_way(from: Layout, through: Layout, to: Layout) -> Bool {
  fewest(from, through) + fewest(through, to) == fewest(from, to)
}

type WayUp = spare | upright | flipped

fn way_up(chain: [Placed], id: Int) -> WayUp {
  if chain.has(Placed { id, is_flipped: true }) { return :flipped }
  if chain.has(Placed { id }) { :upright } else { :spare }
}

// What one wedge takes, if it has to be put in its place. It comes out of the pile upright.
table changes_for(from: WayUp, to: WayUp) -> Int {
  :spare             | :spare   => 0
  _                  | :spare   => 1
  :spare or :upright | :upright => 1
  :flipped           | :flipped => 1
  _                  | _        => 2
}

// The most wedges that come in the same order in both, whichever way up they are.
fn most_in_order(from: [Placed], to: [Placed]) -> Int {
  claim result == in_order(from, to)

  // This has the answer for each start of `to`, and as much of `from` as has been gone through.
  var most = List.filled(to.size + 1, 0)
  for done, laid in from {
    invariant most.size == to.size + 1
    invariant every k in 0..=to.size { most[k] == in_order(from[..done], to[..k]) }

    var before = 0
    for i, wanted in to {
      invariant most.size == to.size + 1 and before == in_order(from[..done], to[..i])
      invariant every k in 0..=i { most[k] == in_order(from[..done + 1], to[..k]) }
      invariant every k in i + 1..=to.size { most[k] == in_order(from[..done], to[..k]) }

      next = if laid.id == wanted.id { before + 1 } else { max(most[i], most[i + 1]) }
      before = most[i + 1]
      most[i + 1] = next
    }
  }

  most[to.size]
}

// The first change that brings `to` one nearer: by letter, then as Deed lists them, then by place.
pub fn first(from: Layout, to: Layout) -> Change? {
  claim (result is none) == (from == to)
  claim if result is some(change) { fewest(change.made_to(from), to) == fewest(from, to) - 1 }

  if from == to { return none }
  count = fewest(from, to)
  deeds = List.filled_by(from.chain.size + 1, position => Deed.put(position)) + [:flip, :take_out]
  for id in 0..from.pile_size {
    for deed in deeds {
      change = Change { id, deed }
      if fewest(change.made_to(from), to) == count - 1 { return change }
    }
  }

  panic("no change brings it nearer")
}

// No way from one arch to another takes fewer changes than `fewest` says. `arches` has each arch on
// the way, and `made` the changes between them.
pub proof fn none_is_shorter(arches: [Layout], made: [Change]) {
  require arches.size == made.size + 1
  require every i, change in made {
    change.made_to(arches[i]) returns _ and identical(change.made_to(arches[i]), arches[i + 1])
  }

  claim if fewest(arches[0], arches[made.size]) returns count { count <= made.size }

  none_is_shorter_from(arches, made, 0)
}

proof fn none_is_shorter_from(arches: [Layout], made: [Change], at: Int) {
  require arches.size == made.size + 1, 0 <= at <= made.size
  require every i, change in made {
    change.made_to(arches[i]) returns _ and identical(change.made_to(arches[i]), arches[i + 1])
  }

  claim counted(arches[at], arches[made.size]) <= made.size - at
  decreases made.size - at

  if at == made.size {
    same_takes_none(arches[at])
  } else {
    none_is_shorter_from(arches, made, at + 1)
    saves_at_most_one(made[at], arches[at], arches[at + 1], arches[made.size])
  }
}

spec fn counted(from: Layout, to: Layout) -> Int {
  own_changes(from.chain, to.chain, from.pile_size) - in_order(from.chain, to.chain)
}

// What the wedges before this id take, if each has to be put in its place.
spec fn own_changes(from: [Placed], to: [Placed], end: Int) -> Int {
  decreases end

  if end <= 0 { return 0 }
  own_changes(from, to, end - 1) + changes_for(way_up(from, end - 1), way_up(to, end - 1))
}

spec fn in_order(from: [Placed], to: [Placed]) -> Int {
  claim 0 <= result <= min(from.size, to.size)
  decreases from.size + to.size

  if from.is_empty() or to.is_empty() { return 0 }
  (a, b) = (from.size - 1, to.size - 1)
  if from[a].id == to[b].id { return in_order(from[..a], to[..b]) + 1 }
  max(in_order(from[..a], to), in_order(from, to[..b]))
}

proof fn same_takes_none(order: Layout) {
  claim counted(order, order) <= 0

  all_in_order(order.chain)
  each_takes_one(order.chain, order.pile_size)
}

proof fn all_in_order(chain: [Placed]) {
  claim in_order(chain, chain) == chain.size

  if chain.size > 0 { all_in_order(chain[..chain.size - 1]) }
}

proof fn each_takes_one(chain: [Placed], end: Int) {
  claim own_changes(chain, chain, end) <= chain.count(it => it.id < end)
  decreases end

  if end > 0 {
    each_takes_one(chain, end - 1)
    prove chain.count(it => it.id < end)
      == chain.count(it => it.id < end - 1) + chain.count(it => it.id == end - 1)
  }
}

proof fn saves_at_most_one(change: Change, before: Layout, after: Layout, to: Layout) {
  require identical(change.made_to(before), after)
  claim counted(before, to) <= counted(after, to) + 1

  id = change.id
  prove layout.without(before.chain, id) == layout.without(after.chain, id) or change.deed is :flip
  prove every other: Int {
    other == id or way_up(before.chain, other) == way_up(after.chain, other)
  }

  only_its_own(before.chain, after.chain, to.chain, id, before.pile_size)
  if change.deed is :flip {
    flips_keep_order(before.chain, after.chain, to.chain)
  } else {
    one_wedge_adds_one(before.chain, to.chain, id)
    one_wedge_adds_one(after.chain, to.chain, id)
    prove after.chain.count(it => it.id == id) <= 1
  }
}

proof fn only_its_own(before: [Placed], after: [Placed], to: [Placed], id: Int, end: Int) {
  require every other: Int { other == id or way_up(before, other) == way_up(after, other) }
  claim own_changes(before, to, end) - own_changes(after, to, end)
    == if 0 <= id < end {
      changes_for(way_up(before, id), way_up(to, id))
        - changes_for(way_up(after, id), way_up(to, id))
    } else {
      0
    }

  decreases end

  if end > 0 { only_its_own(before, after, to, id, end - 1) }
}

proof fn flips_keep_order(before: [Placed], after: [Placed], to: [Placed]) {
  require before.size == after.size, every i, it in before { after[i].id == it.id }
  claim in_order(before, to) == in_order(after, to)
  decreases before.size + to.size

  if before.is_empty() or to.is_empty() { return }
  (a, b) = (before.size - 1, to.size - 1)
  flips_keep_order(before[..a], after[..a], to[..b])
  flips_keep_order(before[..a], after[..a], to)
  flips_keep_order(before, after, to[..b])
}

proof fn last_adds_one(from: [Placed], to: [Placed]) {
  claim if from.size > 0 {
    0 <= in_order(from, to) - in_order(from[..from.size - 1], to) <= 1
  }

  claim if to.size > 0 {
    0 <= in_order(from, to) - in_order(from, to[..to.size - 1]) <= 1
  }

  decreases from.size + to.size

  if from.is_empty() or to.is_empty() { return }
  last_adds_one(from[..from.size - 1], to)
  last_adds_one(from, to[..to.size - 1])
}

proof fn one_wedge_adds_one(from: [Placed], to: [Placed], id: Int) {
  claim 0
    <= in_order(from, to) - in_order(layout.without(from, id), to)
    <= from.count(it => it.id == id)
  decreases from.size + to.size

  if from.is_empty() or to.is_empty() { return }
  (a, b) = (from.size - 1, to.size - 1)
  one_wedge_adds_one(from[..a], to[..b], id)
  one_wedge_adds_one(from[..a], to, id)
  one_wedge_adds_one(from, to[..b], id)
  last_adds_one(from, to)
  rest = layout.without(from, id)
  if from[a].id == id {
    prove rest == layout.without(from[..a], id)
  } else {
    prove rest == layout.without(from[..a], id) + [from[a]]
    prove rest[..rest.size - 1] == layout.without(from[..a], id)
  }
}
