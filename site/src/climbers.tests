import test_tabs { css, open_tab }
import ./arch { Arch }
import ./charted
import ./fall { Fold }
import ./helpers { cross, travel }
import ./party { picket_distance, rope_clearance }
import ./plain
import ./spot { Stance }
import ./walk

fn spots_in(text: Str) -> List<Spot> {
  numbers = text.split(' ').list().filter_map(word => word.to_float())
  List.filled_by(numbers.size / 2, i => Spot { x: numbers[2 * i], y: numbers[2 * i + 1] })
}

// Spots all along a rope's path, which is some straight lines and then some curves.
fn along(path: Str) -> List<Spot> {
  parts = path.split('Q').list().map(spots_in)
  var found = List<Spot>(), from = parts[0][0]
  for part in parts[0].map(to => [to, to]) + parts[1..].map(curve => [curve[0], curve[1]]) {
    for i in 0..=30 {
      share = F64(i) / 30.0
      found.push(from.toward(part[0], share).toward(part[0].toward(part[1], share), share))
    }

    from = part[1]
  }

  found
}

// The centimeters by which a spot is inside the nearest block, which is negative if it's outside.
fn depth(built: Arch, placed: [Stance], at: Spot) -> F64 {
  var deepest = -1000.0
  for i, block in built.blocks {
    local = (at - placed[i].at).turned(-placed[i].degrees)
    upright = if block.is_flipped { Spot { x: local.x, y: -local.y } } else { local }
    corners = spot.outline(block.wedge, built.thickness)
    var inside = 1000.0
    for k, corner in corners {
      (edge, offset) = (corners[(k + 1) % 4] - corner, upright - corner)
      inside = min(inside, (edge.x * offset.y - edge.y * offset.x) / edge.length())
    }

    deepest = max(deepest, inside)
  }

  deepest
}

// In the last two, the rope between the climbers has a corner in its way.
test "as an arch folds, the rope lies on its blocks and doesn't cut through them" with test_tabs {
  set_time_limit(120s)
  (number, word, passed) = each((2, "FEADCB", 2), (4, "bhEACGFd", 0), (7, "fGBICEDh", 0))
  it = charted.crevasses[number - 1]
  crossed = it.cross(it.layout_of(word)) else panic("it doesn't land")
  hinges = crossed.collapse?.hinges else panic("it stands")
  placed = fall.stances(crossed.arch, hinges, fall.folding_seconds)
  tab = open_tab("/")
  travel(tab, number)
  cross(tab, word)
  tab.press_in("Replay", "end")
  drawn = along(tab.attribute(css(".rope"), "d") else "")
  expect drawn.all(at => depth(crossed.arch, placed, at) < 1.0)

  // It's on top of each block that the party has left behind.
  for stance in placed[..passed] {
    top = stance.at + Spot { y: -F64(it.thickness) / 20.0 }.turned(stance.degrees)
    expect drawn.any(at => (at - top).length() < 5.0)
  }
}

test "in a sample of the collapses at each crevasse, the rope never cuts through a block" {
  set_time_limit(120s)
  it = each(charted.crevasses[1..]).led_by(each(0..3))
  for word in plain.sample(plain.endings(it)) {
    crossed = it.cross(it.layout_of(word)) else panic("{word} doesn't land")
    hinges = crossed.collapse?.hinges else continue
    ground = crossed.arch.joints.map(joint => spot.of(joint.top))
    standing = walk.figures(ground, it.party, F64(crossed.final_step()))
    passed = ground.count(top => top.x < standing[2].feet.x - rope_clearance)
    for seconds in [fall.folding_seconds / 2.0, fall.folding_seconds] {
      fold = Fold(hinges, seconds)
      path = rope(
        fall.figures(crossed.arch, hinges, standing, seconds),
        [ground[0] - Spot { x: picket_distance }] + fold.tops(crossed.arch, passed),
        fold.tops(crossed.arch, ground.size),
      )

      placed = fall.stances(crossed.arch, hinges, seconds)
      expect (word, along(path).filter(at => depth(crossed.arch, placed, at) >= 1.0).first())
        == (word, none)
    }
  }
}
