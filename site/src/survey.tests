// Compares the page's crossings with those of the plain model.
import ./arch { Wedge }
import ./charted
import ./crevasse { Crevasse }
import ./crossing { Crossing, Party }
import ./lineup { Leader }
import ./plain
import ./uncharted

// The two have to stop at the same position. The page pares the joints by whole millimeters and
// rounds their ends, so its line may have up to 3 mm less to spare than the very best.
fn expect_as_modeled(it: Crevasse, word: Str, crossed: Crossing, may_graze: Bool = false) {
  (margins, walk) = (crossed.margins(), plain.walk(it, word))
  expect (word, margins.size, crossed.collapse is none) == (word, walk.margins.size, walk.is_over)
  for step, margin in margins {
    slack = 3.0 + if may_graze { 0.7 * max(steepest_slant(crossed, step) - 1.0, 0.0) } else { 0.0 }
    expect margin >= 0 and -slack < F64(margin) - walk.margins[step] < 1.0
  }
}

// The most millimeters that the line runs along a joint for each one across it. A rounded end can
// be 0.7 mm off its joint, and a line that grazes the joint makes that many times as much of it.
fn steepest_slant(crossed: Crossing, step: Int) -> F64 {
  (line, built) = (crossed.lines[step], crossed.arch)
  climbers = crossed.party.at(built, step).filter(climber => climber.x >= built.near_edge())
  var steepest = 0.0
  for i, joint in built.joints {
    carried = built.blocks[..i].sum(block => block.weight.kilograms)
      + climbers.filter(climber => climber.x < joint.top.x).sum(climber => climber.kilograms)
    (push, lift) = (F64(line.push), F64(line.lift - line.scale * carried))
    (x, y) = (F64(joint.top.x - joint.under.x), F64(joint.top.y - joint.under.y))
    steepest = max(steepest, ((push * x + lift * y) / (push * y - lift * x)).abs())
  }

  steepest
}

test "the guide's arch has the model's margin at every step, on the map and past it" {
  it = each(charted.crevasses + [9, 10, 11, 1000].map(uncharted.make))
  crossed = it.cross(it.layout_of(it.guide)) else panic("it doesn't land")
  expect_as_modeled(it, it.guide, crossed)
}

type Length = Int where 600 <= it <= 1300
type Angle = Int where 5 <= it <= 40
type Heading = Int where 35 <= it <= 65
type Thickness = Int where 280 <= it <= 400
type Kilograms = Int where 0 <= it <= 150
type Rope = Int where 600 <= it <= 1500

// Any arch that doesn't double back lands, if the far ledge is put at its end.
fn expect_as_modeled_anywhere(
  sizes: [(Int, Int)],
  word: Str,
  heading: Int,
  thickness: Int,
  party: Party,
) {
  pile = sizes.map(((length, angle)) => Wedge { length, angle })
  it = Crevasse { ..charted.crevasses[0], pile, thickness, heading, party }
  built = it.build(it.layout_of(word))
  if built.overhangs() { return }
  crossed =
    Crevasse { ..it, seat: built.end }.cross(it.layout_of(word)) else panic("it should land")
  expect_as_modeled(it, word, crossed, may_graze: true)
}

test "an arch of any wedges, under any party, is crossed as the model says" (
  sizes: [(Length, Angle); 6],
  heading: Heading,
  thickness: Thickness,
  weights: [Kilograms; 3],
  rope: Rope,
) {
  expect_as_modeled_anywhere(
    sizes.map(((length, angle)) => (Int(length), Int(angle))),
    each("ABCDEF", "AbCDeF"),
    heading,
    thickness,
    Party { kilograms: [weights[0], weights[1], weights[2]], rope },
  )
}

// The near face's ends are at 77.5 mm above and below its middle.
test "the two agree on an arch that stands only by the way that half a millimeter is rounded" {
  sizes = [(757, 8), (600, 35), (600, 5), (632, 5), (655, 5), (1038, 5)]
  expect_as_modeled_anywhere(sizes, "ABCDEF", 60, 310, Party { kilograms: [0, 92, 0], rope: 639 })
}

// At step 56 the line has 45 mm to spare, where the best has 48.9 mm.
test "a line that grazes a joint has a little less to spare, and the verdict is the same" {
  sizes = [(600, 5), (600, 34), (600, 7), (600, 39), (600, 5), (600, 5)]
  party = Party { kilograms: [0, 125, 0], rope: 1054 }
  expect_as_modeled_anywhere(sizes, "AbCDeF", 60, 280, party)
}

// Three of its corners are all but in line, and it takes a force of 800 tonnes.
test "the two agree on a chain that stands only by jamming between the ledges" {
  sizes = [(760, 13), (786, 34), (600, 7), (795, 13), (985, 27), (662, 11)]
  expect_as_modeled_anywhere(sizes, "AbCDeF", 53, 291, Party { kilograms: [0, 0, 3], rope: 600 })
}

// How many arches land at each charted crevasse, and how many of those stand.
const landing_counts = [30, 94, 68, 1705, 5354, 6579, 16368, 34686]
const standing_counts = [30, 50, 41, 483, 776, 702, 1749, 2671]

// At the first three crevasses, the sample is all of them.
test "at every charted crevasse, the model's arches land, and a sample stand or fall as it says" {
  set_time_limit(120s)
  index = each(0..8)
  it = charted.crevasses[index]
  endings = plain.endings(it)
  for ending in endings {
    fit = it.fit(it.build(it.layout_of(ending.word)))
    expect (ending.word, fit.lands) == (ending.word, ending.lands())
    expect ending.gap <= F64(fit.gap) < ending.gap + 10.0
  }

  expect endings.count(ending => ending.lands()) == landing_counts[index]
  words = plain.sample(endings)
  var stood = 0
  for word in words {
    crossed = it.cross(it.layout_of(word)) else panic("{word} doesn't land")
    expect_as_modeled(it, word, crossed)
    if crossed.collapse is none { stood += 1 }
  }

  expect 0 < stood <= standing_counts[index]
  if words.size == landing_counts[index] { expect stood == standing_counts[index] }
}

test "behind each of the other leaders too, a sample stand or fall as the model says" {
  set_time_limit(120s)
  it = each(charted.crevasses + [uncharted.make(9)])
  words = plain.sample(plain.endings(it))
  var leader = Leader(0)
  for swaps in 1..=2 {
    leader = lineup.after_swap(leader)
    for word in words {
      crossed = it.led_by(leader).cross(it.layout_of(word)) else panic("{word} doesn't land")
      expect_as_modeled(plain.after_swaps(it, swaps), word, crossed)
    }
  }
}
