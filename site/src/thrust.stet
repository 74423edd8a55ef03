// Looks for a thrust line that passes through every joint, and finds either one of those or four
// hinges that show that there's none. It's all in whole numbers, so there's no tolerance to tune.
//
// The near ledge can push on the arch with any force and any moment, which is three unknowns. At
// each end of each joint, that push and the weights so far must turn the right way, which is a
// linear inequality in them. Three ends fix a line, so the search trades one end at a time.

pub table Side | sign: Int {
  under        | 1
  top          | -1
}

// One end of a joint. `moment` is that of all the weight before the joint, about this point.
pub data Corner { joint: Int, side: Side, x: Int, y: Int, moment: Int }

// What the near ledge does to the arch. Each part is divided by `scale`, so any fractions can be
// written. `push` is across and `lift` is up, in kilograms, and `moment` is about the origin.
pub data Line { scale: Int, moment: Int, lift: Int, push: Int } where scale > 0

pub type Answer = line(Line) | hinges(List<Corner>)

// This is zero if the line goes through the corner, and negative if it passes outside the snow.
pub fn Line.clearance(self, corner: Corner) -> Int {
  corner.side.sign * (@moment + @lift * corner.x - @push * corner.y - @scale * corner.moment)
}

// The moment about a corner of everything that acts on the arch before its joint, times `scale`.
spec fn turning(line: Line, corner: Corner) -> Int {
  line.moment + line.lift * corner.x - line.push * corner.y - line.scale * corner.moment
}

pub spec fn clears(line: Line, corner: Corner) -> Bool {
  if corner.side == :under { turning(line, corner) >= 0 } else { turning(line, corner) <= 0 }
}

pub fn Line.fits(self, corners: [Corner]) -> Bool {
  claim result == every corner in corners { clears(self, corner) }

  corners.all(corner => @clearance(corner) >= 0)
}

// The first two corners have to differ, and some other corner has to be out of line with them.
pub fn search(corners: [Corner]) -> Answer {
  claim if result is :line(line) {
    every corner in corners { clears(line, corner) }
  }

  claim if result is :hinges(hinges) {
    hinges.size == 4 and (every hinge in hinges { corners.has(hinge) }) and blocks_all(hinges)
  }

  third = corners.find_where(corner => area(corners[0], corners[1], corner) != 0)
  var held = [0, 1, third else panic("the corners are all in line")]

  // Always taking the first corner that will do is Bland's rule, by which no three come up twice.
  loop {
    (a, b, c) = (corners[held[0]], corners[held[1]], corners[held[2]])
    line = line_through(a, b, c)
    missed = corners.find_where(corner => line.clearance(corner) < 0) else return :line(line)
    four: List<Corner> = [a, b, c, corners[missed]]
    if is_mechanism(four) { return :hinges(four) }
    closing = closing_hinge(four, turns(four)) else panic("no hinge closes")
    held[closing] = missed
    held.sort()
  }
}

// No line at all stays in the snow at every one of these corners.
pub spec fn blocks_all(hinges: [Corner]) -> Bool {
  every line: Line {
    any hinge in hinges { not clears(line, hinge) }
  }
}

// No corner is named twice.
pub spec fn are_apart(hinges: [Corner]) -> Bool {
  every later in 0..hinges.size {
    every earlier in 0..later { hinges[earlier] != hinges[later] }
  }
}

// Whether the arch can fold at these four corners, with every joint opening and its weight sinking.
pub fn is_mechanism(four: [Corner]) -> Bool {
  claim if result { four.size == 4 and are_apart(four) and blocks_all(four) }

  if four.size != 4 { return false }
  turn = turns(four)
  if closing_hinge(four, turn) is not none { return false }
  work = turn[0] * four[0].moment
    + turn[1] * four[1].moment
    + turn[2] * four[2].moment
    + turn[3] * four[3].moment
  if work <= 0 { return false }
  prove every line: Line {
    not (every hinge in four { clears(line, hinge) })
  } by {
    virtual_work(line, four, turn)
  }

  true
}

// With both ledges still, four hinges can only turn in these proportions, here counted clockwise.
// The last one is taken to open.
fn turns(four: [Corner]) -> [Int; 4] {
  require four.size == 4
  claim keeps_ledges_still(four, result)

  (a, b, c, d) = (four[0], four[1], four[2], four[3])
  if area(a, b, c) * d.side.sign > 0 {
    [-area(b, c, d), area(a, c, d), -area(a, b, d), area(a, b, c)]
  } else {
    [area(b, c, d), -area(a, c, d), area(a, b, d), -area(a, b, c)]
  }
}

// A joint opens if it turns clockwise about its under corner, or the other way about its top. This
// finds one that would drive its blocks into each other instead.
fn closing_hinge(four: [Corner], turn: [Int; 4]) -> Int? {
  [0, 1, 2, 3].find_where(i => turn[i] * four[i].side.sign < 0)
}

spec fn keeps_ledges_still(four: [Corner], turn: [Int; 4]) -> Bool {
  turn[0] + turn[1] + turn[2] + turn[3] == 0
    and turn[0] * four[0].x + turn[1] * four[1].x + turn[2] * four[2].x + turn[3] * four[3].x == 0
    and turn[0] * four[0].y + turn[1] * four[1].y + turn[2] * four[2].y + turn[3] * four[3].y == 0
}

// The ledges do no work in such a fold, since they don't move. So the work that the weight does has
// to be taken up at the hinges, which it can't be while the line is in the snow at all four.
proof fn virtual_work(line: Line, four: [Corner], turn: [Int; 4]) {
  require four.size == 4, keeps_ledges_still(four, turn)
  require every i in 0..4 { turn[i] * four[i].side.sign >= 0 }
  require turn[0] * four[0].moment
      + turn[1] * four[1].moment
      + turn[2] * four[2].moment
      + turn[3] * four[3].moment
    > 0
  claim not (every hinge in four { clears(line, hinge) })

  (a, b, c, d) = (four[0], four[1], four[2], four[3])
  (p, q, r, s) = (turn[0], turn[1], turn[2], turn[3])
  work = p * a.moment + q * b.moment + r * c.moment + s * d.moment

  // Add up each hinge's turn times the moment about it, and gather the line's parts.
  prove p * turning(line, a) + q * turning(line, b) + r * turning(line, c) + s * turning(line, d)
    == line.moment * (p + q + r + s)
      + line.lift * (p * a.x + q * b.x + r * c.x + s * d.x)
      - line.push * (p * a.y + q * b.y + r * c.y + s * d.y)
      - line.scale * work

  // The right side is negative, since all that's left of it is the weight's work.
  prove line.scale * work > 0

  // But no term on the left is negative at a corner that the line clears.
  prove if clears(line, a) { p * turning(line, a) >= 0 }
  prove if clears(line, b) { q * turning(line, b) >= 0 }
  prove if clears(line, c) { r * turning(line, c) >= 0 }
  prove if clears(line, d) { s * turning(line, d) >= 0 }
}

// The one line that goes through three corners, by Cramer's rule.
fn line_through(a: Corner, b: Corner, c: Corner) -> Line {
  way = if area(a, b, c) > 0 { 1 } else { -1 }
  scale = way * area(a, b, c)
  lift = way * ((b.moment - a.moment) * (c.y - a.y) - (c.moment - a.moment) * (b.y - a.y))
  push = way * ((b.moment - a.moment) * (c.x - a.x) - (c.moment - a.moment) * (b.x - a.x))
  Line { scale, moment: scale * a.moment - lift * a.x + push * a.y, lift, push }
}

// Twice the triangle's area, which is negative if its corners go clockwise.
fn area(a: Corner, b: Corner, c: Corner) -> Int {
  (b.x - a.x) * (c.y - a.y) - (b.y - a.y) * (c.x - a.x)
}
