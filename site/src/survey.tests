// Compares the page's crossings with those of the plain model.
import ./arch { Wedge }
import ./charted
import ./crevasse { Crevasse }
import ./crossing { Crossing, Party }
import ./plain
import ./uncharted

// The two have to stop at the same position. The page pares the joints by whole millimeters and
// rounds their ends, so its line may have up to 3 mm less to spare than the very best.
pub fn expect_as_modeled(it: Crevasse, word: Str, crossed: Crossing) {
  (margins, walk) = (crossed.margins(), plain.walk(it, word))
  expect (word, margins.size, crossed.collapse is none) == (word, walk.margins.size, walk.is_over)
  for step, margin in margins {
    expect margin >= 0 and -3.0 < F64(margin) - walk.margins[step] < 1.0
  }
}

test "the guide's arch has the model's margin at every step, on the map and past it" {
  it = each(charted.crevasses + [9, 10, 11, 1000].map(uncharted.make))
  crossed = it.cross(it.layout_of(it.guide)) else panic("it doesn't land")
  expect_as_modeled(it, it.guide, crossed)
}

type Length = Int where 600 <= it <= 1300
type Angle = Int where 5 <= it <= 40
type Heading = Int where 35 <= it <= 65
type Thickness = Int where 280 <= it <= 400
type Kilograms = Int where 0 <= it <= 150
type Rope = Int where 600 <= it <= 1500

// Any arch that doesn't double back lands, if the far ledge is put at its end.
fn expect_as_modeled_anywhere(
  sizes: [(Int, Int)],
  word: Str,
  heading: Int,
  thickness: Int,
  party: Party,
) {
  pile = sizes.map(((length, angle)) => Wedge { length, angle })
  it = Crevasse { ..charted.crevasses[0], pile, thickness, heading, party }
  built = it.build(it.layout_of(word))
  if built.overhangs() { return }
  crossed =
    Crevasse { ..it, seat: built.end }.cross(it.layout_of(word)) else panic("it should land")
  expect_as_modeled(it, word, crossed)
}

test "an arch of any wedges, under any party, is crossed as the model says" (
  sizes: [(Length, Angle); 6],
  heading: Heading,
  thickness: Thickness,
  weights: [Kilograms; 3],
  rope: Rope,
) {
  expect_as_modeled_anywhere(
    sizes.map(((length, angle)) => (Int(length), Int(angle))),
    each("ABCDEF", "AbCDeF"),
    heading,
    thickness,
    Party { kilograms: [weights[0], weights[1], weights[2]], rope },
  )
}

// The near face's ends are at 77.5 mm above and below its middle.
test "the two agree on an arch that stands only by the way that half a millimeter is rounded" {
  sizes = [(757, 8), (600, 35), (600, 5), (632, 5), (655, 5), (1038, 5)]
  expect_as_modeled_anywhere(sizes, "ABCDEF", 60, 310, Party { kilograms: [0, 92, 0], rope: 639 })
}
