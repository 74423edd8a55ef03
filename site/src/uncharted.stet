// The crevasses after the charted ones. Each is made from its number, so it's the same for
// everyone. An arch is built first and the far ledge is put where it ends, so there's always a way
// across.
must only panic explicitly

import random { Rng }
import ./arch { Arch, Wedge }
import ./charted
import ./crevasse { Crevasse }
import ./crossing { Party }
import ./layout { Layout, Placed }

// The millimeters that the guide's arch has to spare. With less it would be a fluke, and with more
// almost any arch that landed would stand.
const least_margin = 20
const greatest_margin = 55

const moods: [Str] = ["Blue", "Silent", "Crooked", "Hollow", "Long", "Bitter", "Glass"]
const places: [Str] = ["Maw", "Rift", "Throat", "Seam", "Gulf", "Cellar", "Gash", "Well", "Slot"]

pub fn name(number: Int) -> Text {
  "The {moods[number.floor_mod(moods.size)]} {places[number.floor_mod(places.size)]}"
}

pub fn make(number: Int) -> Crevasse {
  // There's always a way across.
  claim result.cross(result.layout_of(result.guide)) is some(it) and it.collapse is none

  var rng = random.new(number)
  loop {
    if propose(edit rng, name(number)) is some(it) and is_fair(it) { return it }
  }
}

fn is_fair(it: Crevasse) -> Bool {
  it.cross(it.layout_of(it.guide))?.margin() is some(margin)
    and least_margin <= margin <= greatest_margin
}

// A random arch, if it comes down about as steeply as it went up and ends at about the same height.
fn propose(edit rng: Rng, title: Str) -> Crevasse? {
  pile = saw(edit rng, 8 + rng.below(2))
  guide = pick(edit rng, pile.size)
  (thickness, heading) = (280 + 20 * rng.below(4), 45 + 5 * rng.below(5))
  end = Arch(pile, guide, thickness, heading).end
  if not (-65 <= end.heading <= -40 and end.y.abs() < 1000.0) { return none }
  Crevasse {
    name: title,
    story: "This one isn’t on the map, but there is a way across.",
    pile,
    thickness,
    heading,
    seat: end,
    party: Party { ..charted.usual_party, rope: 900 + 300 * rng.below(3) },
    guide: guide.word(),
  }
}

fn saw(edit rng: Rng, count: Int) -> List<Wedge> {
  var pile = List<Wedge>()
  while pile.size < count {
    wedge = Wedge { length: 600 + 100 * rng.below(8), angle: 5 + 5 * rng.below(8) }
    if not pile.has(wedge) { pile.push(wedge) }
  }

  pile
}

// All but one or two of the pile, in any order, with now and then one that's flipped.
fn pick(edit rng: Rng, pile_size: Int) -> Layout {
  require 2 <= pile_size <= layout.largest_pile

  var ids = List.filled_by(pile_size, id => Int(id)), order = Layout(pile_size)
  rng.shuffle(edit ids)
  for id in ids[1 + rng.below(2)..] { order.add(Placed { id, is_flipped: rng.chance(0.15) }) }
  order
}
