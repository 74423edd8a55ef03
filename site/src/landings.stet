// Lists the arches that land at a crevasse. Nine wedges can be chained in 300 million ways, so a
// start is given up as soon as the rest of the pile can't bring it to the far ledge.
import ./arch { Pose }
import ./crevasse { Crevasse }
import ./layout { Layout, Placed }

// The gap is rounded before it's judged, and these sums aren't made in the page's order.
const loose_reach = F64(crevasse.reach + 1)

// A box around some points.
data Bounds { left: F64, right: F64, bottom: F64, top: F64 }

fn Bounds.shifted(self, x: F64, y: F64) -> Bounds {
  Bounds { left: @left + x, right: @right + x, bottom: @bottom + y, top: @top + y }
}

fn Bounds.joined(self, other: Bounds) -> Bounds {
  Bounds {
    left: min(@left, other.left),
    right: max(@right, other.right),
    bottom: min(@bottom, other.bottom),
    top: max(@top, other.top),
  }
}

fn Bounds.is_near(self, x: F64, y: F64) -> Bool {
  (across, up) = (x - x.clamp(@left, @right), y - y.clamp(@bottom, @top))
  across * across + up * up <= loose_reach * loose_reach
}

const here = Bounds { left: 0.0, right: 0.0, bottom: 0.0, top: 0.0 }

// What can follow a start depends only on the wedges that it has used and the way that it's
// heading, so all such starts share a fork. `ends` bounds how much farther on the arch can end with
// its last face parallel to the far ledge's, and is none if it can't.
data Fork { is_square: Bool, ways: List<Way>, ends: Bounds? }

// Laying a wedge takes the arch this much farther, to the fork that has this index.
data Way { placed: Placed, x: F64, y: F64, fork: Int }

type Forks { all: List<Fork> = [], indexes: Map<(Int, Int), Int> = Map() }

// `used` has a bit for each wedge.
fn Forks.index_of(edit self, place: Crevasse, used: Int, heading: Int) -> Int {
  if @indexes.get((used, heading)) is some(known) { return known }
  is_square = heading == place.seat.heading
  var ways = List<Way>(), ends: Bounds? = if is_square { here } else { none }
  for id, wedge in place.pile {
    if used & (1 << id) != 0 { continue }
    for is_flipped in [false, true] {
      placed = Placed { id, is_flipped }
      end = Pose { heading }.after(placed, wedge, place.thickness)
      fork = @index_of(place, used | (1 << id), end.heading)
      beyond = @all[fork].ends?.shifted(end.x, end.y) else continue
      ways.push(Way { placed, x: end.x, y: end.y, fork })
      ends = beyond.joined(ends else beyond)
    }
  }

  @indexes[(used, heading)] = @all.size
  @all.push(Fork { is_square, ways, ends })
  @all.size - 1
}

// Adds every way to go on from `start`, which ends at this fork, x and y short of the far ledge.
fn Forks.follow(self, edit found: List<Layout>, edit start: Layout, fork: Int, x: F64, y: F64) {
  if @all[fork].is_square and here.is_near(x, y) { found.push(start) }
  for way in @all[fork].ways {
    if @all[way.fork].ends is some(ends) and ends.is_near(x - way.x, y - way.y) {
      start.add(way.placed)
      @follow(edit found, edit start, way.fork, x - way.x, y - way.y)
      start.take_out(way.placed.id)
    }
  }
}

// Every arch that lands, along with a few that double back or miss by a hair.
pub fn candidates(place: Crevasse) -> List<Layout> {
  var forks = Forks {}, found = List<Layout>(), start = Layout(place.pile.size)
  first = forks.index_of(place, 0, place.heading)
  forks.follow(edit found, edit start, first, place.seat.x, place.seat.y)
  found
}
