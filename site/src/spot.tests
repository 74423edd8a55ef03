import ./charted

test "each block is drawn with its corners on the joints that the calculation uses" {
  for crevasse in charted.crevasses {
    built = crevasse.build(crevasse.layout_of(crevasse.guide))
    for i, block in built.blocks {
      (left, right) = (built.joints[i], built.joints[i + 1])
      corners = if block.is_flipped {
        [left.under, right.under, right.top, left.top]
      } else {
        [left.top, right.top, right.under, left.under]
      }

      stance = stance_of(block)
      for at, local in outline(block.wedge, built.thickness) {
        flipped = if block.is_flipped { Spot { x: local.x, y: -local.y } } else { local }
        expect (stance.at + flipped.turned(stance.degrees) - of(corners[at])).length() < 0.1
      }
    }
  }
}
