// How a collapse is played out. The arch first folds slowly at the four hinges that were blamed,
// and then comes apart. Only the hinges come from the calculation, and the rest is for show.
import ./arch { Arch }
import ./spot { Spot, Stance }
import ./thrust { Corner }
import ./walk { Figure }

pub const folding_seconds = 1.8
pub const total_seconds = 4.2

// The degrees that the widest hinge has opened by when the blocks let go, if the arch can fold so
// far.
const widest_opening = 20.0
const gravity = 700.0

// A turn about the origin and then a shift, by which a run of blocks moves as one.
pub data Motion { degrees: F64 = 0.0, shift: Spot = Spot {} }

pub fn Motion.apply(self, at: Spot) -> Spot { at.turned(@degrees) + @shift }

fn Motion.then_turn(self, pivot: Spot, degrees: F64) -> Motion {
  Motion { degrees: @degrees + degrees, shift: (@shift - pivot).turned(degrees) + pivot }
}

// Four hinges cut the arch into five runs of blocks. The first and the last stay with their ledges.
pub type Fold { hinges: List<Corner>, runs: List<Motion> }

pub fn Fold.new(hinges: [Corner], seconds: F64) -> Fold {
  opening = room_to_open(hinges) * min(seconds / folding_seconds, 1.0).powi(2)
  var fold = unopened(hinges)

  // The hinges' rates change as they move, so the fold is made of many small turns.
  for _ in 0..40 { fold.open_by(opening / 40.0) }
  fold
}

fn unopened(hinges: [Corner]) -> Fold { Fold { hinges, runs: List.filled(5, Motion {}) } }

// Once three hinges come into line, the fourth starts to shut again, and would go on to drive its
// blocks into each other. So the fold ends there, and this creeps up on that point.
fn room_to_open(hinges: [Corner]) -> F64 {
  var fold = unopened(hinges), opening = 0.0, degrees = widest_opening / 40.0
  while opening < widest_opening and degrees > 0.0001 {
    var further = copy fold
    further.open_by(degrees)
    if further.is_opening() {
      (fold, opening) = (further, opening + degrees)
    } else {
      degrees /= 2.0
    }
  }

  min(opening, widest_opening)
}

fn Fold.is_opening(self) -> Bool {
  turns = rates(@pivots(), @hinges)
  [0, 1, 2, 3].all(i => turns[i] * F64(@hinges[i].side.sign) >= 0.0)
}

fn Fold.pivots(self) -> List<Spot> { List.filled_by(4, i => @pivot(i)) }

fn Fold.open_by(edit self, degrees: F64) {
  pivots = @pivots()
  turns = rates(pivots, @hinges)
  for run in 1..=3 {
    for i in reverse 0..run {
      @runs[run] = @runs[run].then_turn(pivots[i], turns[i] * degrees)
    }
  }
}

// How fast each hinge turns clockwise, with the fastest at 1, if the ledges are to stay still.
fn rates(pivots: [Spot], hinges: [Corner]) -> List<F64> {
  (a, b, c, d) = (pivots[0], pivots[1], pivots[2], pivots[3])
  turns = [-area(b, c, d), area(a, c, d), -area(a, b, d), area(a, b, c)]
  var opening = 0.0, fastest = 0.0
  for i, turn in turns {
    opening += turn * F64(hinges[i].side.sign)
    fastest = max(fastest, turn.abs())
  }

  turns.map(turn => turn * opening.sign() / fastest)
}

fn area(a: Spot, b: Spot, c: Spot) -> F64 { (b.x - a.x) * (c.y - a.y) - (b.y - a.y) * (c.x - a.x) }

pub fn Fold.pivot(self, hinge: Int) -> Spot {
  @runs[hinge].apply(spot.at(F64(@hinges[hinge].x), F64(@hinges[hinge].y)))
}

// The crack at a hinge: its pivot, and the joint's other end on each of the two faces.
pub fn Fold.crack(self, built: Arch, hinge: Int) -> List<Spot> {
  joint = built.joints[@hinges[hinge].joint]
  open_end = spot.of(if @hinges[hinge].side == :under { joint.top } else { joint.under })
  [@pivot(hinge), @runs[hinge].apply(open_end), @runs[hinge + 1].apply(open_end)]
}

fn Fold.motion_of(self, block: Int) -> Motion {
  @runs[@hinges.count(hinge => hinge.joint <= block)]
}

// The top of each of the first `count` joints as the arch folds. One that has opened there has two.
pub fn Fold.tops(self, built: Arch, count: Int) -> List<Spot> {
  var tops = List<Spot>()
  for i, joint in built.joints[..count] {
    top = spot.of(joint.top)
    tops.push(@motion_of(i - 1).apply(top))
    if @hinges.any(hinge => hinge.joint == i and hinge.side == :under) {
      tops.push(@motion_of(i).apply(top))
    }
  }

  tops
}

// Where each block is, this many seconds after the line left the snow.
pub fn stances(built: Arch, hinges: [Corner], seconds: F64) -> List<Stance> {
  fold = Fold(hinges, seconds)
  middle = spot.of(built.joints[built.blocks.size].top).x / 2.0
  List.filled_by(built.blocks.size, i => {
    (motion, start) = (fold.motion_of(i), spot.stance_of(built.blocks[i]))
    at = motion.apply(start.at)

    // Each block lets go at a time of its own, and tips away from the walls.
    falling = max(seconds - folding_seconds - 0.05 * F64(i * 3 % 4), 0.0)
    drift = (middle - at.x) * 0.3
    Stance {
      at: at + Spot { x: drift * falling, y: gravity * falling * falling / 2.0 },
      degrees: start.degrees + motion.degrees + (drift + 5.0 * motion.degrees) * falling,
    }
  })
}

// Whoever is on the arch rides it down, and then swings on the rope into one of the walls.
pub fn figures(built: Arch, hinges: [Corner], standing: [Figure], seconds: F64) -> List<Figure> {
  ground = built.joints.map(joint => spot.of(joint.top))
  fold = Fold(hinges, seconds)
  falling = seconds - folding_seconds
  is_leader_over = standing[0].feet.x >= ground[built.blocks.size].x
  lip = spot.of(built.joints[if is_leader_over { built.blocks.size } else { 0 }].under)
  var moved: List<Figure> = standing, hanging = 0
  for i in if is_leader_over { [0, 1, 2] } else { [2, 1, 0] } {
    block = walk.block_under(ground, moved[i].feet.x) else continue
    motion = fold.motion_of(block)
    feet = motion.apply(moved[i].feet)
    moved[i] = if falling > 0.0 {
      outward = if is_leader_over { -1.0 } else { 1.0 }
      rest = lip
        + Spot { x: outward * (30.0 + 34.0 * F64(hanging)), y: 108.0 + 24.0 * F64(hanging) }
      Figure { feet: swing(feet, rest, falling), is_hanging: true, faces_back: not is_leader_over }
    } else {
      Figure { ..moved[i], feet, slope: moved[i].slope + motion.degrees }
    }

    hanging += 1
  }

  moved
}

// The rope takes the drop with a bounce, and the swing across ends against the wall.
fn swing(from: Spot, rest: Spot, seconds: F64) -> Spot {
  across = (-1.6 * seconds * seconds).exp() * (1.9 * seconds).cos().abs()
  down = (-2.0 * seconds).exp() * ((3.2 * seconds).cos() + 0.6 * (3.2 * seconds).sin())
  rest + Spot { x: (from.x - rest.x) * across, y: (from.y - rest.y) * down }
}
