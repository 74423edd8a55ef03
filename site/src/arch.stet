// The shape that a chain of wedges takes. Lengths are whole millimeters, with y pointing up and the
// origin in the middle of the near ledge's face, so that every later sum is exact.
import ./layout { Layout, Placed }

// A block is half a meter broad, and its snow weighs 360 kg to the cubic meter.
const kilograms_per_square_meter = 180.0

pub data Point { x: Int, y: Int }

// `length` runs between the middles of its two faces, and `angle` is the degrees between them.
pub data Wedge { length: Int, angle: Int }

// A face where two blocks meet, or where a block meets a ledge.
pub data Joint { under: Point, top: Point }

// A weight, and the x of the vertical line that it presses down along.
pub data Load { x: Int, kilograms: Int }

// Where a face is, and the way that the arch is heading there, in degrees above the horizontal.
pub data Pose { x: F64 = 0.0, y: F64 = 0.0, heading: Int }

pub data Block {
  key id: Int,
  wedge: Wedge,
  is_flipped: Bool,
  middle_x: F64,
  middle_y: F64,
  slope: F64,
  weight: Load,
}

// Block i lies between joints i and i + 1, so neighbors always share a whole face.
pub type Arch {
  pub readonly thickness: Int,
  pub readonly blocks: List<Block>,
  pub readonly joints: List<Joint>,
  pub readonly end: Pose,
}
  claim @joints.size == @blocks.size + 1

pub spec fn is_made_of(arch: Arch, pile: [Wedge], layout: Layout) -> Bool {
  arch.blocks.size == layout.chain.size and every i, placed in layout.chain {
    block = arch.blocks[i]
    block.id == placed.id
      and block.is_flipped == placed.is_flipped
      and block.wedge == pile[placed.id]
  }
}

// Each wedge turns the arch down by its angle, or up if it's flipped.
pub spec fn total_bend(pile: [Wedge], chain: [Placed]) -> Int {
  chain.sum(placed => if placed.is_flipped {
    -pile[placed.id].angle
  } else {
    pile[placed.id].angle
  })
}

pub fn Arch.new(pile: [Wedge], layout: Layout, thickness: Int, heading: Int) -> Arch {
  require layout.pile_size == pile.size

  // The arch is made of just the blocks that the player laid, so none of them is in it twice.
  claim is_made_of(result, pile, layout) and result.thickness == thickness
  claim result.end.heading == heading - total_bend(pile, layout.chain)

  var pose = Pose { heading }
  var blocks = List<Block>(), joints: List<Joint> = [pose.joint(thickness)]
  for laid, placed in layout.chain {
    invariant blocks.size == laid and joints.size == laid + 1

    blocks.push(lay(placed, pile[placed.id], pose, thickness))
    pose = pose.past(blocks[laid])
    joints.push(pose.joint(thickness))
  }

  Arch { thickness, blocks, joints, end: pose }
}

// Sets a wedge against the face at this pose.
fn lay(placed: Placed, wedge: Wedge, pose: Pose, thickness: Int) -> Block {
  bend = wedge.bend(placed.is_flipped)
  slope = F64(pose.heading) - F64(bend) / 2.0
  middle_x = pose.x + F64(wedge.length) / 2.0 * slope.to_radians().cos()
  middle_y = pose.y + F64(wedge.length) / 2.0 * slope.to_radians().sin()

  // A trapezoid balances a little toward its wide side.
  offset = wedge.depth(thickness) * wedge.flare(thickness) / (6.0 * F64(wedge.length))
  x = whole(middle_x - F64(bend).sign() * offset * slope.to_radians().sin())
  weight = Load { x, kilograms: wedge.kilograms(thickness) }
  Block { id: placed.id, wedge, is_flipped: placed.is_flipped, middle_x, middle_y, slope, weight }
}

fn Pose.past(self, block: Block) -> Pose {
  Pose {
    x: 2.0 * block.middle_x - @x,
    y: 2.0 * block.middle_y - @y,
    heading: @heading - block.wedge.bend(block.is_flipped),
  }
}

// The other face of a wedge that's set against this one.
pub fn Pose.after(self, placed: Placed, wedge: Wedge, thickness: Int) -> Pose {
  @past(lay(placed, wedge, self, thickness))
}

pub fn whole(number: F64) -> Int { number.round().to_int() else panic("a length isn't finite") }

// The face that lies across this pose.
pub fn Pose.joint(self, thickness: Int) -> Joint {
  across = F64(thickness) / 2.0 * F64(@heading).to_radians().sin()
  up = F64(thickness) / 2.0 * F64(@heading).to_radians().cos()
  Joint {
    under: Point { x: whole(@x + across), y: whole(@y - up) },
    top: Point { x: whole(@x - across), y: whole(@y + up) },
  }
}

// The degrees by which it turns the arch downward.
pub fn Wedge.bend(self, is_flipped: Bool) -> Int {
  if is_flipped { -@angle } else { @angle }
}

// Every face is `thickness` long, so a sharper wedge is a little less deep.
pub fn Wedge.depth(self, thickness: Int) -> F64 {
  F64(thickness) * (F64(@angle) / 2.0).to_radians().cos()
}

// How much longer the wide side is than `length`, and how much shorter the narrow side is.
pub fn Wedge.flare(self, thickness: Int) -> F64 {
  F64(thickness) * (F64(@angle) / 2.0).to_radians().sin()
}

pub fn Wedge.kilograms(self, thickness: Int) -> Int {
  whole(F64(@length) * @depth(thickness) * kilograms_per_square_meter / 1_000_000.0)
}

// The climbers walk on the arch's top, from this x to `far_edge`.
pub fn Arch.near_edge(self) -> Int { @joints[0].top.x }
pub fn Arch.far_edge(self) -> Int { @joints[@blocks.size].top.x }

// Nobody can walk over a block that doubles back.
pub fn Arch.overhangs(self) -> Bool {
  claim result == not (every i in 1..@joints.size { @joints[i - 1].top.x < @joints[i].top.x })

  for i in 0..@blocks.size {
    if @joints[i + 1].top.x <= @joints[i].top.x { return true }
  }

  false
}
