// The changes that a player can make to an arch, and the fewest that turn one arch into another.
import ./layout { Layout, Placed }

part shortest

// `put` moves a wedge to this position, or adds it there if it's in the pile.
pub type Deed = put(Int) | flip | take_out

pub data Change { id: Int, deed: Deed }

pub fn Change.made_to(self, order: Layout) -> Layout {
  var changed = copy order
  match @deed {
    :put(position) => changed.put(@id, position)
    :flip => changed.flip(@id)
    :take_out => changed.take_out(@id)
  }

  changed
}

// Each wedge is dealt with by itself, except that those which are already in order needn't move.
pub fn fewest(from: Layout, to: Layout) -> Int {
  claim result == counted(from, to)

  var count = 0
  for id in 0..from.pile_size {
    count += changes_for(way_up(from.chain, id), way_up(to.chain, id))
  }

  count - most_in_order(from.chain, to.chain)
}

// Whether one of the shortest ways between two arches goes through this one.
pub fn is_on_the_way(from: Layout, through: Layout, to: Layout) -> Bool {
  fewest(from, through) + fewest(through, to) == fewest(from, to)
}

type WayUp = spare | upright | flipped

fn way_up(chain: [Placed], id: Int) -> WayUp {
  if chain.has(Placed { id, is_flipped: true }) { return :flipped }
  if chain.has(Placed { id }) { :upright } else { :spare }
}

// What one wedge takes, if it has to be put in its place. It comes out of the pile upright.
table changes_for(from: WayUp, to: WayUp) -> Int {
  :spare             | :spare   => 0
  _                  | :spare   => 1
  :spare or :upright | :upright => 1
  :flipped           | :flipped => 1
  _                  | _        => 2
}

// The most wedges that come in the same order in both, whichever way up they are.
fn most_in_order(from: [Placed], to: [Placed]) -> Int {
  claim result == in_order(from, to)

  // This has the answer for each start of `to`, and as much of `from` as has been gone through.
  var most = List.filled(to.size + 1, 0)
  for done, laid in from {
    invariant every k in 0..=to.size { most[k] == in_order(from[..done], to[..k]) }

    var before = 0
    for i, wanted in to {
      invariant most.size == to.size + 1 and before == in_order(from[..done], to[..i])

      next = if laid.id == wanted.id { before + 1 } else { max(most[i], most[i + 1]) }
      before = most[i + 1]
      most[i + 1] = next
    }
  }

  most[to.size]
}

// The first change that brings `to` one nearer: by letter, then as Deed lists them, then by place.
pub fn first(from: Layout, to: Layout) -> Change? {
  claim (result is none) == (from == to)
  claim if result is some(change) { fewest(change.made_to(from), to) == fewest(from, to) - 1 }

  if from == to { return none }
  count = fewest(from, to)
  deeds = List.filled_by(from.chain.size + 1, position => Deed.put(position)) + [:flip, :take_out]
  for id in 0..from.pile_size {
    for deed in deeds {
      change = Change { id, deed }
      if fewest(change.made_to(from), to) == count - 1 { return change }
    }
  }

  panic("no change brings it nearer")
}
