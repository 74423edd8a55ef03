import random
import ./charted
import ./layout { Placed }

test "each block is drawn with its corners on the joints that the calculation uses" {
  for crevasse in charted.crevasses {
    built = crevasse.build(crevasse.layout_of(crevasse.guide))
    for i, block in built.blocks {
      (left, right) = (built.joints[i], built.joints[i + 1])
      ends = if block.is_flipped {
        [left.under, right.under, right.top, left.top]
      } else {
        [left.top, right.top, right.under, left.under]
      }

      stance = stance_of(block)
      for at, local in outline(block.wedge, built.thickness) {
        flipped = if block.is_flipped { Spot { x: local.x, y: -local.y } } else { local }
        expect (stance.at + flipped.turned(stance.degrees) - of(ends[at])).length() < 0.1
      }
    }
  }
}

fn expect_inside(frame: Frame, built: Arch) {
  for point in built.joints.flat_map(joint => [joint.top, joint.under]) {
    offset = of(point) - frame.corner
    expect 0.0 < offset.x < frame.size.x and 0.1999 < offset.y / frame.size.y < 1.0
  }
}

test "any arch is inside the frame that's pulled back for it, and below the heading's fifth" (
  seed: Int,
) {
  var rng = random.new(seed)
  for crevasse in charted.crevasses {
    var order = crevasse.layout_of(""), flips = rng.float()
    for _ in 0..rng.below(30) {
      order.add(Placed { id: rng.below(crevasse.pile.size), is_flipped: rng.chance(flips) })
    }

    usual = frame_around(crevasse.build(crevasse.layout_of(crevasse.guide)))
    built = crevasse.build(order)
    frame = usual.pulled_back_for(built)
    expect (frame.size.x / frame.size.y).is_near(usual.size.x / usual.size.y, 0.001)
    expect_inside(frame, built)

    // So are both, when another is outlined.
    order.flip(rng.below(crevasse.pile.size))
    outlined = crevasse.build(order)
    for it in [built, outlined] {
      expect_inside(usual.pulled_back_for(built, outlined: outlined), it)
    }
  }
}

test "the view doesn't pull back for the guide's arch" {
  for crevasse in charted.crevasses {
    built = crevasse.build(crevasse.layout_of(crevasse.guide))
    (usual, frame) = (frame_around(built), frame_around(built).pulled_back_for(built))
    expect (frame.corner - usual.corner).length() + (frame.size - usual.size).length() < 0.001
  }
}
