import ./layout { Layout }

const pile: List<Wedge> = [
  Wedge { length: 1000, angle: 30 },
  Wedge { length: 800, angle: 20 },
  Wedge { length: 1200, angle: 40 },
]

fn built(word: Str, heading: Int) -> Arch { Arch(pile, Layout.from_word(word, 3), 400, heading) }

fn joint(under: (Int, Int), top: (Int, Int)) -> Joint {
  Joint { under: Point { x: under.0, y: under.1 }, top: Point { x: top.0, y: top.1 } }
}

// The faces lean by 15°, so their ends are 200 sin 15° = 52 across and 200 cos 15° = 193 up.
test "a level wedge is wider on top, and weighs what its area says" {
  arch = built("A", 15)
  expect arch.joints == [joint((52, -193), (-52, 193)), joint((948, -193), (1052, 193))]
  expect arch.blocks[0].weight == Load { x: 500, kilograms: 70 }
  expect arch.end.heading == -15
}

test "a flipped wedge is wider underneath, and bends the arch up" {
  arch = built("a", -15)
  expect arch.joints == [joint((-52, -193), (52, 193)), joint((1052, -193), (948, 193))]
  expect arch.end.heading == 15
}

// The chords slope at 45°, 20° and -10°.
test "each wedge starts where the last one ended" {
  end = built("ABC", 60).end
  expect (whole(end.x), whole(end.y), end.heading) == (2641, 772, -30)
}

test "an arch overhangs once it curls back on itself" {
  expect not built("ABC", 60).overhangs()
  expect built("ac", 60).overhangs()
  expect built("CAB", -30).overhangs()
}

type Heading = Int where -70 <= it <= 70

test "a block's weight acts through the centroid of its corners" (heading: Heading) {
  arch = built(each("ABC", "cAb", "Bca"), heading)
  for i, block in arch.blocks {
    (left, right) = (arch.joints[i], arch.joints[i + 1])
    corners = [left.under, right.under, right.top, left.top]
    var twice_area = 0, moment = 0
    for at, from in corners {
      to = corners[(at + 1) % 4]
      twice_area += from.x * to.y - to.x * from.y
      moment += (from.x + to.x) * (from.x * to.y - to.x * from.y)
    }

    expect (F64(moment) / F64(3 * twice_area)).is_near(F64(block.weight.x), 1.5)
    expect (F64(twice_area) * 90.0 / 1_000_000.0).is_near(F64(block.weight.kilograms), 0.8)
  }
}
