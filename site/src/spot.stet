// Places in the picture, which is measured in centimeters and has y pointing down.
import ./arch { Arch, Block, Point, Wedge }

pub data Spot { x: F64 = 0.0, y: F64 = 0.0 }
pub Spot is vector

pub fn at(x_millimeters: F64, y_millimeters: F64) -> Spot {
  Spot { x: x_millimeters / 10.0, y: -y_millimeters / 10.0 }
}

pub fn of(point: Point) -> Spot { at(F64(point.x), F64(point.y)) }

pub fn Spot.length(self) -> F64 { @x.hypot(@y) }
pub fn Spot.degrees(self) -> F64 { @y.atan2(@x).to_degrees() }
pub fn Spot.toward(self, other: Spot, share: F64) -> Spot { self + (other - self) * share }

// Turns it clockwise about the origin, as SVG's `rotate` does.
pub fn Spot.turned(self, degrees: F64) -> Spot {
  (sin, cos) = (degrees.to_radians().sin(), degrees.to_radians().cos())
  Spot { x: @x * cos - @y * sin, y: @x * sin + @y * cos }
}

// The two numbers, as a path or a transform takes them.
pub fn Spot.pair(self) -> Text { "{@x.round_to(1)} {@y.round_to(1)}" }

pub fn points(spots: [Spot]) -> Text { spots.map(it => it.pair()).join(" ") }

// Where something is drawn, and the degrees by which it's turned clockwise.
pub data Stance { at: Spot, degrees: F64 = 0.0 }

pub fn stance_of(block: Block) -> Stance {
  Stance { at: at(block.middle_x, block.middle_y), degrees: -block.slope }
}

// A wedge's four corners, lying level about the origin with its wide side up.
pub fn outline(wedge: Wedge, thickness: Int) -> List<Spot> {
  wide = (F64(wedge.length) + wedge.flare(thickness)) / 2.0
  narrow = (F64(wedge.length) - wedge.flare(thickness)) / 2.0
  up = wedge.depth(thickness) / 2.0
  [at(-wide, up), at(wide, up), at(narrow, -up), at(-narrow, -up)]
}

// The four corners of the block that's at this position in an arch.
pub fn corners(built: Arch, position: Int) -> List<Spot> {
  (left, right) = (built.joints[position], built.joints[position + 1])
  [left.top, right.top, right.under, left.under].map(of)
}

const headroom = 135.0
const clearance = 40.0

// The heading and the tools may lie over this much of the picture's top, and scene.css allows no
// more.
const heading_share = 0.2

// The part of the world that has to be in the picture.
pub data Frame { corner: Spot, size: Spot }

// The spot that's at this offset in a box, when the frame is drawn as large as fits in its middle.
pub fn Frame.spot_at(self, offset: Spot, box: Spot) -> Spot {
  scale = min(box.x / @size.x, box.y / @size.y)
  @corner + @size / 2.0 + (offset - box / 2.0) / scale
}

// A larger frame of the same shape, if that's needed to show every block of this arch, with a
// climber on top, and of any other that's outlined.
pub fn Frame.pulled_back_for(self, built: Arch, outlined: Arch? = none) -> Frame {
  var left = @corner.x, right = @corner.x + @size.x, bottom = @corner.y + @size.y, crown = 0.0
  for joint in built.joints + (outlined?.joints else []) {
    for end in [of(joint.top), of(joint.under)] {
      (left, right) = (min(left, end.x - clearance), max(right, end.x + clearance))
      (crown, bottom) = (min(crown, end.y), max(bottom, end.y + clearance))
    }
  }

  under_heading = bottom - crown + clearance / 2.0
  height = max(bottom - min(@corner.y, crown - headroom), under_heading / (1.0 - heading_share))
  size = @size * max(height / @size.y, (right - left) / @size.x)
  Frame { corner: Spot { x: (left + right - size.x) / 2.0, y: bottom - size.y }, size }
}

// Leaves room for the climbers on each ledge and on the crown, and for some of the crevasse.
pub fn frame_around(built: Arch) -> Frame {
  tops = built.joints.map(joint => of(joint.top))
  heights = tops.map(top => top.y)

  // The title is above the near ledge, so there's always some sky left there.
  corner = Spot { x: tops[0].x - 150.0, y: min((heights.min() else 0.0) - headroom - 10.0, -270.0) }
  far_corner = Spot { x: tops[built.blocks.size].x + 150.0, y: (heights.max() else 0.0) + 165.0 }
  Frame { corner, size: far_corner - corner }
}
