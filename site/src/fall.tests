import ./charted
import ./crossing { Crossing }
import ./plain
import ./uncharted

// An arch that lands and then falls, at each crevasse that has one. Some fall with nobody on them.
const failures: List<(Int, Text)> = [
  (2, "FEADCB"), (3, "FEdBCA"), (3, "FBeaCD"), (4, "hGDECBFa"), (5, "HgDFCEAb"), (6, "hEGDBFcA"),
  (6, "hEGAFcDB"), (7, "IhGFDBaE"), (8, "IhFdCBEAG"), (8, "IhGdCEAFB"),
]

fn failed(number: Int, word: Str) -> (Crossing, List<Corner>) {
  crevasse = charted.crevasses[number - 1]
  crossing = crevasse.cross(crevasse.layout_of(word)) else panic("{word} doesn't land")
  hinges = crossing.collapse?.hinges else panic("{word} stands")
  (crossing, hinges)
}

// The top or under corner of a block's left or right face, where the block is drawn.
fn drawn_corner(built: Arch, placed: [Stance], block: Int, joint: Int, side: thrust.Side) -> Spot {
  face = built.joints[joint]
  corner = spot.of(if side == :under { face.under } else { face.top })
  if not (0 <= block < built.blocks.size) { return corner }
  start = spot.stance_of(built.blocks[block])
  placed[block].at + (corner - start.at).turned(placed[block].degrees - start.degrees)
}

// Each blamed joint has to have opened by more than `least` centimeters, at the end that isn't its
// hinge. Every other corner has to be where its neighbor's is.
fn expect_opened(built: Arch, hinges: [Corner], seconds: F64, least: F64) {
  placed = stances(built, hinges, seconds)
  for joint in 0..built.joints.size {
    for side in thrust.Side.all {
      gap = drawn_corner(built, placed, joint, joint, side)
        - drawn_corner(built, placed, joint - 1, joint, side)
      opens = hinges.any(hinge => hinge.joint == joint and hinge.side != side)

      // A gap that's in the direction of travel is an opening, and not an overlap.
      face = drawn_corner(built, placed, joint, joint, :top)
        - drawn_corner(built, placed, joint, joint, :under)
      forward = face.turned(90.0) / face.length()
      if opens {
        expect gap.x * forward.x + gap.y * forward.y > least
      } else {
        expect gap.length() < 0.5
      }
    }
  }
}

test "the arch opens at the blamed joints, about the blamed corners, and nowhere else" {
  for (number, word) in failures {
    (crossing, hinges) = failed(number, word)
    expect_opened(crossing.arch, hinges, folding_seconds, 0.5)
  }
}

// Some folds are slight, so this only asks that each blamed joint keeps opening until the end.
fn expect_true_fold(built: Arch, hinges: [Corner]) {
  var before = [0.0; 4]
  for share in [0.25, 0.5, 0.75, 0.9, 1.0] {
    expect_opened(built, hinges, share * folding_seconds, 0.0)
    placed = stances(built, hinges, share * folding_seconds)
    for i, hinge in hinges {
      opening = opening_at(built, placed, hinge)
      expect opening > before[i]
      before[i] = opening
    }
  }
}

// The degrees between a hinge's two faces, which is negative if its blocks overlap.
fn opening_at(built: Arch, placed: [Stance], hinge: Corner) -> F64 {
  turn = drawn_turn(built, placed, hinge.joint) - drawn_turn(built, placed, hinge.joint - 1)
  if hinge.side == :under { turn } else { -turn }
}

// The degrees by which a block has turned clockwise. The ledges don't.
fn drawn_turn(built: Arch, placed: [Stance], block: Int) -> F64 {
  if 0 <= block < built.blocks.size {
    placed[block].degrees + built.blocks[block].slope
  } else {
    0.0
  }
}

// In these, three hinges come into line, and the fourth used to shut again and overlap by up to 6°.
// In the last two they're almost in line from the start.
test "a fold stops before a hinge turns back" {
  (number, word) =
    each((6, "HAGfdCE"), (6, "CEdgFAH"), (8, "GDhcaeFIB"), (6, "AChdFBE"), (8, "ADIHebCGF"))
  (crossing, hinges) = failed(number, word)
  expect_true_fold(crossing.arch, hinges)
}

// The 20° go to whichever hinge is fastest at the time, and here that changes part way.
test "a fold that has room isn't cut short" {
  (crossing, hinges) = failed(2, "FEADCB")
  expect room_to_open(hinges) == 20.0
  placed = stances(crossing.arch, hinges, folding_seconds)
  openings = hinges.map(hinge => opening_at(crossing.arch, placed, hinge))
  expect openings.max() is some(widest) and widest.is_near(19.86, 0.01)
}

// slow/every-arch.sh folds the rest.
test "a sample of the collapses at each crevasse open at every hinge, and never overlap" {
  set_time_limit(120s)
  it = each(charted.crevasses[1..] + [9, 10].map(uncharted.make)).led_by(each(0..3))
  for word in plain.sample(plain.endings(it)) {
    crossing = it.cross(it.layout_of(word)) else panic("{word} doesn't land")
    if crossing.collapse is some(collapse) { expect_true_fold(crossing.arch, collapse.hinges) }
  }
}

test "the rope catches just those who were on the arch" {
  (crossing, hinges) = failed(2, "FEADCB")
  ground = crossing.arch.joints.map(joint => spot.of(joint.top))
  standing = walk.figures(ground, crossing.party, 40.0)
  after = figures(crossing.arch, hinges, standing, total_seconds)
  expect after.map(it => it.is_hanging) == [true, true, false] and after[2] == standing[2]
  expect after[..2].all(it => 0.0 < it.feet.x < 80.0 and 0.0 < it.feet.y < 200.0)
}
