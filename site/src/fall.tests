import ./charted
import ./crossing { Crossing }

// An arch that lands and then falls, at each crevasse that has one. Some fall with nobody on them.
const failures: List<(Int, Text)> = [
  (2, "FEADCB"), (3, "FEdBCA"), (3, "FBeaCD"), (4, "hGDECBFa"), (5, "HgDFCEAb"), (6, "hEGDBFcA"),
  (6, "hEGAFcDB"), (7, "IhGFDBaE"), (8, "IhFdCBEAG"), (8, "IhGdCEAFB"),
]

fn failed(number: Int, word: Str) -> (Crossing, List<Corner>) {
  crevasse = charted.crevasses[number - 1]
  crossing = crevasse.cross(crevasse.layout_of(word)) else panic("{word} doesn't land")
  hinges = crossing.collapse?.hinges else panic("{word} stands")
  (crossing, hinges)
}

// The top or under corner of a block's left or right face, where the block is drawn.
fn drawn_corner(built: Arch, placed: [Stance], block: Int, joint: Int, side: thrust.Side) -> Spot {
  face = built.joints[joint]
  corner = spot.of(if side == :under { face.under } else { face.top })
  if not (0 <= block < built.blocks.size) { return corner }
  start = spot.stance_of(built.blocks[block])
  placed[block].at + (corner - start.at).turned(placed[block].degrees - start.degrees)
}

test "the arch opens at the blamed joints, about the blamed corners, and nowhere else" {
  for (number, word) in failures {
    (crossing, hinges) = failed(number, word)
    built = crossing.arch
    placed = stances(built, hinges, folding_seconds)
    for joint in 0..built.joints.size {
      for side in thrust.Side.all {
        gap = drawn_corner(built, placed, joint, joint, side)
          - drawn_corner(built, placed, joint - 1, joint, side)
        opens = hinges.any(hinge => hinge.joint == joint and hinge.side != side)

        // A gap that's in the direction of travel is an opening, and not an overlap.
        face = spot.of(built.joints[joint].top) - spot.of(built.joints[joint].under)
        forward = face.turned(90.0) / face.length()
        if opens {
          expect gap.x * forward.x + gap.y * forward.y > 0.5
        } else {
          expect gap.length() < 0.5
        }
      }
    }
  }
}

test "the rope catches just those who were on the arch" {
  (crossing, hinges) = failed(2, "FEADCB")
  ground = crossing.arch.joints.map(joint => spot.of(joint.top))
  standing = walk.figures(ground, crossing.party, 40.0)
  after = figures(crossing.arch, hinges, standing, total_seconds)
  expect after.map(it => it.is_hanging) == [true, true, false] and after[2] == standing[2]
  expect after[..2].all(it => 0.0 < it.feet.x < 80.0 and 0.0 < it.feet.y < 200.0)
}
