// What it means for a thrust line to pass through an arch's joints, and the exact checks of that.
import ./arch { Arch, Load, Point }
import ./thrust { Corner, Line, Side }

// One end of a joint, with the moment about it of the blocks and the climbers before that joint.
pub fn corner(arch: Arch, climbers: [Load], joint: Int, side: Side) -> Corner {
  claim result.joint == joint and result.side == side and is_corner_of(result, arch, climbers)

  point = if side == :under { arch.joints[joint].under } else { arch.joints[joint].top }
  corner_at(arch, climbers, joint, side, point)
}

pub fn corner_at(arch: Arch, climbers: [Load], joint: Int, side: Side, point: Point) -> Corner {
  claim result.moment == moment_before(arch, climbers, joint, point.x)

  var moment = 0
  for block in arch.blocks[..joint] {
    moment += block.weight.kilograms * (point.x - block.weight.x)
  }

  for climber in climbers {
    if arch.near_edge() <= climber.x < arch.joints[joint].top.x {
      moment += climber.kilograms * (point.x - climber.x)
    }
  }

  Corner { joint, side, x: point.x, y: point.y, moment }
}

// A climber weighs on the arch from its near edge on, and on a ledge weighs nothing on it.
spec fn moment_before(arch: Arch, climbers: [Load], joint: Int, x: Int) -> Int {
  arch.blocks[..joint].sum(block => block.weight.kilograms * (x - block.weight.x))
    + climbers.sum(climber => if arch.joints[0].top.x <= climber.x < arch.joints[joint].top.x {
      climber.kilograms * (x - climber.x)
    } else {
      0
    })
}

// The line crosses this joint between its two ends, and presses it shut.
pub spec fn passes(line: Line, arch: Arch, climbers: [Load], joint: Int) -> Bool {
  (under, top) = (arch.joints[joint].under, arch.joints[joint].top)
  line.moment + line.lift * under.x - line.push * under.y
      >= line.scale * moment_before(arch, climbers, joint, under.x)
    and line.moment + line.lift * top.x - line.push * top.y
      <= line.scale * moment_before(arch, climbers, joint, top.x)
}

pub spec fn holds(line: Line, arch: Arch, climbers: [Load]) -> Bool {
  every joint in 0..arch.joints.size { passes(line, arch, climbers, joint) }
}

// The hinges are four different ends of the arch's joints, in order from the near ledge. No line
// whatever passes through all of those joints, and it's these ends that stop it, not the others.
pub spec fn is_to_blame(hinges: [Corner], arch: Arch, climbers: [Load]) -> Bool {
  hinges.size == 4
    and (every hinge in hinges { is_corner_of(hinge, arch, climbers) })
    and (every i in 1..4 { hinges[i - 1].joint <= hinges[i].joint })
    and thrust.are_apart(hinges)
    and thrust.blocks_all(hinges)
    and every line: Line {
      any hinge in hinges { not passes(line, arch, climbers, hinge.joint) }
    }
}

spec fn is_corner_of(corner: Corner, arch: Arch, climbers: [Load]) -> Bool {
  if not (0 <= corner.joint < arch.joints.size) { return false }
  joint = arch.joints[corner.joint]
  point = if corner.side == :under { joint.under } else { joint.top }
  corner.x == point.x
    and corner.y == point.y
    and corner.moment == moment_before(arch, climbers, corner.joint, point.x)
}

spec fn are_all_corners(corners: [Corner], arch: Arch, climbers: [Load]) -> Bool {
  corners.size == 2 * arch.joints.size and every i, it in corners {
    it.joint == i / 2 and (it.side == :under) == (i % 2 == 0) and is_corner_of(it, arch, climbers)
  }
}

pub fn all_corners(arch: Arch, climbers: [Load]) -> List<Corner> {
  claim are_all_corners(result, arch, climbers)

  List.filled_by(
    2 * arch.joints.size,
    i => corner(arch, climbers, i / 2, if i % 2 == 0 { :under } else { :top }),
  )
}

pub fn is_inside(line: Line, arch: Arch, climbers: [Load]) -> Bool {
  claim result == holds(line, arch, climbers)

  corners = all_corners(arch, climbers)
  if not line.fits(corners) { return false }
  prove every joint in 0..arch.joints.size { passes(line, arch, climbers, joint) } by {
    prove thrust.clears(line, corners[2 * joint]) and thrust.clears(line, corners[2 * joint + 1])
  }

  true
}

// The real corners at these ends of these joints, in order, if the arch can fold there.
pub fn blame(suspects: [Corner], arch: Arch, climbers: [Load]) -> List<Corner>? {
  claim if result is some(hinges) { is_to_blame(hinges, arch, climbers) }

  hinges = suspects.map(it => corner(arch, climbers, it.joint, it.side))
  if not thrust.is_mechanism(hinges) { return none }
  hinges.sorted_by(hinge => hinge.joint)
}
