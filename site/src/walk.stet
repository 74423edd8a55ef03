// Where the climbers are drawn. A step here may have a fraction, and may be before the first tested
// one or after the last, so that the party starts and stops a little way from the edge.
import ./crossing { Party }
import ./spot { Spot }

// The steps that they take before the first tested one, and after the last.
pub const run_up = 4.0

// On a ledge they gather in the slack of the rope, and stand this many centimeters apart.
const resting_distance = 46.0
const edge_clearance = 25.0

// `slope` is the ground's, clockwise in degrees, and `paces` is how far the legs have swung.
pub data Figure {
  feet: Spot,
  slope: F64 = 0.0,
  paces: F64 = 0.0,
  is_hanging: Bool = false,
  faces_back: Bool = false,
}

// How far across a climber is, as the calculation has it.
pub fn x_at(near_edge: F64, party: Party, climber: Int, step: F64) -> F64 {
  near_edge + ((step - 1.0) * F64(crossing.stride) - F64(climber * party.rope)) / 10.0
}

// `ground` has the top of each joint, from the near ledge to the far one.
pub fn figures(ground: [Spot], party: Party, step: F64) -> List<Figure> {
  List.filled_by(3, climber => {
    figure = standing(ground, party, x_at(ground[0].x, party, climber, step))
    Figure { ..figure, paces: figure.feet.x / 30.0 }
  })
}

fn standing(ground: [Spot], party: Party, x: F64) -> Figure {
  (near, far) = (ground[0], ground[ground.size - 1])
  if block_under(ground, x) is some(i) {
    (from, to) = (ground[i], ground[i + 1])
    Figure { feet: from.toward(to, (x - from.x) / (to.x - from.x)), slope: (to - from).degrees() }
  } else if x < near.x {
    Figure { feet: near - Spot { x: gathered(near.x - x, party) } }
  } else {
    Figure { feet: far + Spot { x: gathered(x - far.x, party) } }
  }
}

pub fn block_under(ground: [Spot], x: F64) -> Int? {
  next = try ground.find_where(top => x < top.x)
  if next == 0 { none } else { next - 1 }
}

fn gathered(distance: F64, party: Party) -> F64 {
  slack = max(distance - edge_clearance, 0.0)
  distance - slack + slack * resting_distance * 10.0 / F64(party.rope)
}
