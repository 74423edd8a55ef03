// A second way to work out a crossing, from README.md's rules, for tests to compare the page with.
// It reads a crevasse's figures, and must call none of the page's code.
//
// The page chains the middles of the faces, and searches for a line three corners at a time. This
// chains the blocks' sides, and cuts away every force from the near ledge that some joint rules
// out.
import ./crevasse { Crevasse }

data Dot { x: F64, y: F64 }
Dot is vector

// The first rounding keeps a slip in the last bit from deciding which way an exact half goes.
fn Dot.rounded(self) -> Dot { Dot { x: @x.round_to(6).round(), y: @y.round_to(6).round() } }

fn pointing(degrees: F64) -> Dot {
  Dot { x: degrees.to_radians().cos(), y: degrees.to_radians().sin() }
}

data Face { under: Dot, top: Dot }

fn Face.rounded(self) -> Face { Face { under: @under.rounded(), top: @top.rounded() } }

data Weight { x: F64, kilograms: F64 }

// The face at the near ledge.
fn first_face(it: Crevasse) -> Face {
  half = pointing(F64(it.heading) + 90.0) * F64(it.thickness) / 2.0
  Face { under: -half, top: half }
}

// The other face of a wedge that's laid against this one. `bend` is negative if it's flipped.
fn Face.past(self, length: Int, bend: Int) -> Face {
  across = @top - @under
  along = pointing(across.y.atan2(across.x).to_degrees() - 90.0 - F64(bend) / 2.0)
  extra = across.x.hypot(across.y) * (F64(bend) / 2.0).to_radians().sin()
  Face { under: @under + along * (F64(length) - extra), top: @top + along * (F64(length) + extra) }
}

// By the shoelace formula, for a block half a meter broad, of 360 kg to the cubic meter.
fn weight_between(left: Face, right: Face) -> Weight {
  corners = [left.under, right.under, right.top, left.top]
  var area = 0.0, moment = 0.0
  for i, from in corners {
    to = corners[(i + 1) % 4]
    triangle = (from.x * to.y - to.x * from.y) / 2.0
    area += triangle
    moment += triangle * (from.x + to.x) / 3.0
  }

  Weight { x: (moment / area).round(), kilograms: (area / 1_000_000.0 * 0.5 * 360.0).round() }
}

// An arch, in whole millimeters and kilograms.
data Shape { faces: List<Face>, weights: List<Weight> }

fn shape_of(it: Crevasse, word: Str) -> Shape {
  var face = first_face(it), shape = Shape { faces: [face.rounded()], weights: [] }
  for letter in word.bytes {
    wedge = it.pile[if letter >= 'a' { letter - 'a' } else { letter - 'A' }]
    next = face.past(wedge.length, if letter >= 'a' { -wedge.angle } else { wedge.angle })
    shape.weights.push(weight_between(face, next))
    shape.faces.push(next.rounded())
    face = next
  }

  shape
}

// Each swap sends the leader to the back of the rope, and the other two move up.
pub fn after_swaps(it: Crevasse, swaps: Int) -> Crevasse {
  var swapped = copy it
  for _ in 0..swaps {
    [leader, second, third] = copy swapped.party.kilograms
    swapped.party.kilograms = [second, third, leader]
  }

  swapped
}

// The climbers at each tested position, leaving out those who are still on the near ledge.
fn positions(it: Crevasse, shape: Shape) -> List<List<Weight>> {
  (near, far) = (shape.faces[0].top.x, shape.faces[shape.weights.size].top.x)
  var all = List<List<Weight>>(), leader = near - 50.0
  loop {
    party = List.filled_by(3, i => Weight {
      x: leader - F64(i * it.party.rope),
      kilograms: F64(it.party.kilograms[i]),
    })

    all.push(party.filter(climber => climber.x >= near))
    if party[2].x >= far { return all }
    leader += 50.0
  }
}

// A point, and the moment about it of the weights that come before its joint.
data Limit { at: Dot, moment: F64 }

fn limit(shape: Shape, climbers: [Weight], joint: Int, at: Dot) -> Limit {
  var moment = 0.0
  for block in shape.weights[..joint] { moment += block.kilograms * (at.x - block.x) }
  for climber in climbers {
    if climber.x < shape.faces[joint].top.x { moment += climber.kilograms * (at.x - climber.x) }
  }

  Limit { at, moment }
}

// Whether some line keeps `spare` millimeters from both ends of every joint. A force from the near
// ledge can be placed to do that if it can for each pair of an under end and a top end, and each
// pair rules out half of the plane of forces.
fn has_line(shape: Shape, climbers: [Weight], spare: F64) -> Bool {
  var unders = List<Limit>(), tops = List<Limit>()
  for joint, face in shape.faces {
    across = face.top - face.under
    inward = across * spare / across.x.hypot(across.y)
    unders.push(limit(shape, climbers, joint, face.under + inward))
    tops.push(limit(shape, climbers, joint, face.top - inward))
  }

  // Snow can't be crushed, so a chain that's nearly straight may stand by a huge force.
  var forces: List<Dot> =
    [45.0, 135.0, 225.0, 315.0].map(degrees => pointing(degrees) * 10_000_000_000.0)
  for under in unders {
    for top in tops {
      cut(edit forces, under.at - top.at, under.moment - top.moment)
      if forces.is_empty() { return false }
    }
  }

  true
}

// Keeps the part of a convex polygon of forces whose moment at this arm is at least `least`.
fn cut(edit forces: List<Dot>, arm: Dot, least: F64) {
  if forces.all(force => surplus(force, arm, least) >= 0.0) { return }
  var kept = List<Dot>()
  for i, from in forces {
    to = forces[(i + 1) % forces.size]
    (here, there) = (surplus(from, arm, least), surplus(to, arm, least))
    if here >= 0.0 { kept.push(from) }
    if (here >= 0.0) != (there >= 0.0) { kept.push(from + (to - from) * here / (here - there)) }
  }

  forces = kept
}

fn surplus(force: Dot, arm: Dot, least: F64) -> F64 { force.y * arm.x - force.x * arm.y - least }

// The most that a line can have to spare, to a twentieth of a millimeter.
fn best_spare(shape: Shape, climbers: [Weight], thickness: Int) -> F64 {
  var low = 0.0, high = F64(thickness) / 2.0
  while high - low > 0.05 {
    middle = (low + high) / 2.0
    if has_line(shape, climbers, middle) { low = middle } else { high = middle }
  }

  low
}

// `margins` has the millimeters to spare at each position, up to the first that has no line.
pub data Walk { margins: List<F64>, is_over: Bool }

pub fn walk(it: Crevasse, word: Str) -> Walk {
  shape = shape_of(it, word)
  var margins = List<F64>()
  for climbers in positions(it, shape) {
    if not has_line(shape, climbers, 0.0) { return Walk { margins, is_over: false } }
    margins.push(best_spare(shape, climbers, it.thickness))
  }

  Walk { margins, is_over: true }
}

// An arch whose last face is parallel to the far ledge's, and ends `gap` millimeters from it.
pub data Ending { word: Text, gap: F64 }

pub fn Ending.lands(self) -> Bool { @gap <= 250.0 }

// This is past the limit for landing, so that the near misses are listed too.
const widest_gap = 300.0

// Every such arch that ends near the far ledge and doesn't double back, with any wedges flipped.
pub fn endings(it: Crevasse) -> List<Ending> {
  var found = List<Ending>(), used = List.filled(it.pile.size, false)
  extend(edit found, edit used, it, "", first_face(it), it.heading - it.seat.heading)
  found
}

// Tries every way to go on from `word`, which ends at `face` with `bend` degrees still to go.
fn extend(
  edit found: List<Ending>,
  edit used: List<Bool>,
  it: Crevasse,
  word: Str,
  face: Face,
  bend: Int,
) {
  end = (face.under + face.top) / 2.0
  gap = (end.x - it.seat.x).hypot(end.y - it.seat.y).round()
  if bend == 0 and gap <= widest_gap { found.push(Ending { word, gap }) }

  var length_left = 0, angle_left = 0
  for id, wedge in it.pile {
    if not used[id] {
      (length_left, angle_left) = (length_left + wedge.length, angle_left + wedge.angle)
    }
  }

  if gap > F64(length_left) + widest_gap or bend.abs() > angle_left { return }
  for id, wedge in it.pile {
    if used[id] { continue }
    used[id] = true
    for (way, first_letter) in [(1, 'A'), (-1, 'a')] {
      next = face.past(wedge.length, way * wedge.angle)
      if next.top.x.round() <= face.top.x.round() { continue }
      longer = "{word}{Char(u8(Int(first_letter) + id))}"
      extend(edit found, edit used, it, longer, next, bend - way * wedge.angle)
    }

    used[id] = false
  }
}

// slow/every-arch.sh raises this, to try them all.
const sample_size = 150

// About `sample_size` of the arches that land, spread evenly over all of them.
pub fn sample(all: [Ending]) -> List<Text> {
  landed = all.filter(ending => ending.lands())
  landed.chunks(max(landed.size / sample_size, 1)).map(chunk => chunk[0].word)
}
