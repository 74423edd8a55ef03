// Whether an arch stands with the climbers in one place.
import ./arch { Arch, Load, Point, whole }
import ./statics { all_corners, blame, corner, corner_at, holds, is_inside, is_to_blame }
import ./thrust { Corner, Line }

// The search for the nearest miss gives up on a line that's farther outside the snow than this.
const widest_miss = 1000

// `hinges` are in order along the arch. `nearest` is the line that came closest, if any was close.
pub data Collapse { hinges: List<Corner>, nearest: Line? }

pub type Verdict = stands(Line) | falls(Collapse)

pub fn judge(arch: Arch, climbers: [Load]) -> Verdict {
  require not arch.blocks.is_empty()
  claim if result is :stands(line) { holds(line, arch, climbers) }
  claim if result is :falls(collapse) { is_to_blame(collapse.hinges, arch, climbers) }

  // Any line or any hinges would settle it, but the tightest are the ones worth showing. They come
  // from rounded corners, so they're only used if they're right for the real ones too.
  (nearest, weakest) = tightest(arch, climbers)
  if nearest is some(line) and is_inside(line, arch, climbers) { return :stands(line) }
  if blame(weakest, arch, climbers) is some(hinges) { return :falls(Collapse { hinges, nearest }) }
  match thrust.search(all_corners(arch, climbers)) {
    :line(line) if is_inside(line, arch, climbers) => :stands(line)
    :hinges(found) if blame(found, arch, climbers) is some(hinges) =>
      :falls(Collapse { hinges, nearest })
    else => panic("the search's answer is wrong")
  }
}

// Pares snow off both ends of every joint, or adds it, to find the thinnest arch that a line fits.
// Returns that line, and the hinges of the arch that's a millimeter thinner still.
fn tightest(arch: Arch, climbers: [Load]) -> (Line?, List<Corner>) {
  var line: Line? = none, hinges = List<Corner>()
  var fits = -widest_miss, fails_at = arch.thickness / 2 - 1
  while fails_at - fits > 1 {
    inset = (fits + fails_at).floor_div(2)
    match thrust.search(pared_corners(arch, climbers, inset)) {
      :line(found) => (line, fits) = (found, inset)
      :hinges(found) => (hinges, fails_at) = (found, inset)
    }
  }

  (line, hinges)
}

fn pared_corners(arch: Arch, climbers: [Load], inset: Int) -> List<Corner> {
  share = F64(inset) / F64(arch.thickness)
  var corners = List<Corner>()
  for i, joint in arch.joints {
    x = whole(F64(joint.top.x - joint.under.x) * share)
    y = whole(F64(joint.top.y - joint.under.y) * share)
    under = Point { x: joint.under.x + x, y: joint.under.y + y }
    top = Point { x: joint.top.x - x, y: joint.top.y - y }
    corners.push(corner_at(arch, climbers, i, :under, under))
    corners.push(corner_at(arch, climbers, i, :top, top))
  }

  corners
}

// Where a line crosses a joint. `spare` is how far that is from the nearer end, in millimeters, and
// it's negative if the line is outside the snow.
pub data Pressure { x: F64, y: F64, spare: F64 }

pub fn pressures(line: Line, arch: Arch, climbers: [Load]) -> List<Pressure> {
  List.filled_by(arch.joints.size, joint => {
    (under, top) = (corner(arch, climbers, joint, :under), corner(arch, climbers, joint, :top))
    (below, above) = (F64(line.clearance(under)), F64(line.clearance(top)))

    // If nothing presses on a joint, the line has no place on it, and is drawn in the middle.
    along = if below + above == 0.0 { 0.5 } else { below / (below + above) }
    Pressure {
      x: F64(under.x) + along * F64(top.x - under.x),
      y: F64(under.y) + along * F64(top.y - under.y),
      spare: min(along, 1.0 - along) * F64(arch.thickness),
    }
  })
}

// The millimeters of snow outside the line, at the joint where there's least.
pub fn margin(line: Line, arch: Arch, climbers: [Load]) -> Int {
  spares = pressures(line, arch, climbers).map(it => it.spare)
  whole(spares.min() else panic("an arch has joints"))
}
