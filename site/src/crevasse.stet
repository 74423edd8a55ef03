// One puzzle: two ledges, a pile of wedges and a party. It says when an arch has landed.
import ./arch { Arch, Pose, Wedge, whole }
import ./crossing { Crossing, Party }
import ./layout { Layout }
import ./lineup { Leader }

// The climbers can cut or pack the far ledge by this many millimeters, to meet the arch.
pub const reach = 250

pub data Crevasse {
  name: Text,
  story: Text,
  pile: List<Wedge>,
  thickness: Int,
  // The degrees above the horizontal at which the arch leaves the near ledge.
  heading: Int,
  // The face of the far ledge, where it has to end.
  seat: Pose,
  party: Party,
  // An arch that's known to stand, as a word. The hints and the stars come from it.
  guide: Text,
  // What's already laid when the player arrives.
  opening: Text = "",
} where pile.size <= layout.largest_pile

// How the end of an arch lies against the far ledge. `bend` is in degrees and `gap` in millimeters.
pub data Fit { bend: Int, gap: Int, is_square: Bool, is_near: Bool, lands: Bool }

// The same puzzle, with another of its climbers in front.
pub fn Crevasse.led_by(self, leader: Leader) -> Crevasse {
  // Each has their own weight wherever they walk, and nothing else changes.
  claim every place, climber in lineup.behind(leader) {
    result.party.kilograms[place] == @party.kilograms[climber]
  }

  claim result.party.rope == @party.rope
  claim identical(result, Crevasse { ..self, party: result.party })

  // So with the first order, every verdict and margin is the puzzle's own.
  claim if leader == 0 { identical(result, self) }

  [first, second, third] = lineup.behind(leader)
  kilograms = [@party.kilograms[first], @party.kilograms[second], @party.kilograms[third]]
  Crevasse { ..self, party: Party { ..@party, kilograms } }
}

pub fn Crevasse.layout_of(self, word: Str) -> Layout { Layout.from_word(word, @pile.size) }

// The page reads a saved arch through its crevasse, and gets back the one that it saved.
pub proof fn saved_arch_reads_back(place: Crevasse, saved: Layout) {
  require saved.pile_size == place.pile.size
  claim place.layout_of(saved.word()) == saved
}

pub fn Crevasse.build(self, order: Layout) -> Arch {
  claim arch.is_made_of(result, @pile, order) and result.thickness == @thickness
  claim result.end.heading == @heading - arch.total_bend(@pile, order.chain)

  Arch(@pile, order, @thickness, @heading)
}

// The degrees that the wedges have to add up to, for the last face to lie flat on the far ledge.
pub fn Crevasse.bend(self) -> Int { @heading - @seat.heading }

pub fn Crevasse.fit(self, built: Arch) -> Fit {
  claim result.lands
    == (not built.blocks.is_empty()
      and built.end.heading == @seat.heading
      and result.gap <= 250
      and not built.overhangs())

  // The panel's two checks are of the same rule.
  claim result.bend == @heading - built.end.heading
  claim result.is_square == (built.end.heading == @seat.heading)
  claim result.is_near == (result.gap <= 250)

  // The gap is rounded up to the centimeter that's shown, so "25 cm" is never a miss.
  gap = 10 * whole((built.end.x - @seat.x).hypot(built.end.y - @seat.y)).ceil_div(10)
  (is_square, is_near) = (built.end.heading == @seat.heading, gap <= reach)
  lands = is_square and is_near and not built.blocks.is_empty() and not built.overhangs()
  Fit { bend: @heading - built.end.heading, gap, is_square, is_near, lands }
}

// Nobody sets out on an arch that hasn't landed.
pub fn Crevasse.cross(self, order: Layout) -> Crossing? {
  claim (result is not none) == @fit(@build(order)).lands
  claim if result is some(it) { identical(it.arch, @build(order)) and it.party == @party }

  // Nobody walks on a wedge that's used twice, or on an arch that meets the far ledge at a slant.
  claim if result is some(it) {
    (every later in 0..it.arch.blocks.size {
      every earlier in 0..later { it.arch.blocks[earlier].id != it.arch.blocks[later].id }
    }) and arch.total_bend(@pile, order.chain) == @heading - @seat.heading
  }

  built = @build(order)
  if @fit(built).lands { Crossing(built, @party) } else { none }
}
