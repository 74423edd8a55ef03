import ./arch { Arch, Load, Wedge }
import ./layout { Layout }
import ./statics { all_corners }
import ./thrust { Corner }

// Half a circle of this radius, in 18 equal wedges.
fn half_circle(radius: F64, thickness: Int) -> Arch {
  wedge = Wedge { length: arch.whole(2.0 * radius * F64(5).to_radians().sin()), angle: 10 }
  Arch(List.filled(18, wedge), Layout.from_word("ABCDEFGHIJKLMNOPQR", 18), thickness, 90)
}

// Milankovitch showed in 1907 that a half circle needs a thickness of 0.1075 of its radius, and
// that a thinner one hinges at its feet, at its crown and about 54° to each side of the crown.
test "a half circle stands or falls as the textbooks say" {
  expect judge(half_circle(5000.0, 545), []) is :stands(_)
  :falls(collapse) = judge(half_circle(5000.0, 525), []) else panic("it should fall")
  expect collapse.hinges.map(hinge => (hinge.joint, hinge.side)) is [
    (0, :top), (4, :under), (9, :top), (14, :under),
  ]
    | [(4, :under), (9, :top), (14, :under), (18, :top)]
    | [(0, :top), (4, :under), (9, :top), (18, :top)]
}

const pile: List<Wedge> = [
  Wedge { length: 1200, angle: 10 },
  Wedge { length: 1100, angle: 25 },
  Wedge { length: 1000, angle: 5 },
  Wedge { length: 700, angle: 25 },
  Wedge { length: 1300, angle: 30 },
  Wedge { length: 900, angle: 35 },
]

test "a climber on a ledge weighs nothing on the arch" {
  built = Arch(pile, Layout.from_word("DAEBCF", 6), 300, 65)
  for x in [built.near_edge() - 1, built.far_edge()] {
    expect judge(built, [Load { x, kilograms: 900 }]) == judge(built, [])
  }

  expect judge(built, [Load { x: 1500, kilograms: 900 }]) is :falls(_)
}

// The slow way: an arch falls if it can fold at any four of its corners.
fn can_fold(corners: [Corner]) -> Bool {
  for d in 0..corners.size {
    for c in 0..d {
      for b in 0..c {
        for a in 0..b {
          (p, q, r, s) = (corners[a], corners[b], corners[c], corners[d])
          if thrust.is_mechanism([p, q, r, s]) or thrust.is_mechanism([s, p, q, r]) { return true }
        }
      }
    }
  }

  false
}

type Id = Int where 0 <= it < 6
type Spot = Int where -500 <= it <= 5000
type Weight = Int where 0 <= it <= 200

test "the verdict is that of trying every four hinges" (
  moves: List<(Id, Id)>,
  flipped: Id?,
  people: [(Spot, Weight); 3],
) {
  var order = Layout.from_word("ABCDEF", 6)
  for (id, position) in moves { order.put(id, position) }
  if flipped is some(id) { order.flip(id) }
  built = Arch(pile, order, 300, 60)
  climbers = people.map(((x, kilograms)) => Load { x, kilograms })
  match judge(built, climbers) {
    :stands(line) => {
      expect not can_fold(all_corners(built, climbers))
      expect 0 <= margin(line, built, climbers) <= 150
    }
    :falls(_) => expect can_fold(all_corners(built, climbers))
  }
}
