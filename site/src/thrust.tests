fn corner(side: Side, x: Int, y: Int, moment: Int) -> Corner {
  Corner { joint: 0, side, x, y, moment }
}

// 100 kg hangs over the middle of a span of 4 m. Each ledge lifts half of it, and for the line to
// rise 1 m in 2 m, the ledges have to push twice as hard as they lift.
test "the line through three points is that of a three-hinged arch" {
  line = line_through(
    corner(:under, 0, 0, 0),
    corner(:top, 2000, 1000, 0),
    corner(:under, 4000, 0, 100 * 2000),
  )

  expect (line.moment, line.lift, line.push) == (0, 50 * line.scale, 100 * line.scale)
}

// Four upright joints, 1 m apart. The two in the middle are `height` above the others, and there's
// 100 kg on the second. Each is 200 mm long.
fn portal(height: Int) -> List<Corner> {
  var corners = List<Corner>()
  for joint, y in [0, height, height, 0] {
    (x, moment) = (1000 * joint, 100 * 1000 * max(joint - 1, 0))
    corners.push(Corner { joint, side: :under, x, y, moment })
    corners.push(Corner { joint, side: :top, x, y: y + 200, moment })
  }

  corners
}

// The line is straight past the weight, so at the third joint it has fallen half way from the
// second to the last. At best that's (height + 200 + 200) / 2, and it has to be at least `height`.
test "an arch stands when its line just touches, and not when it's a millimeter out" {
  expect search(portal(400)) is :line(_)
  :hinges(hinges) = search(portal(401)) else panic("it should fall")
  expect hinges.map(hinge => (hinge.joint, hinge.side)).sorted_by(it => it.0)
    == [(0, :under), (1, :top), (2, :under), (3, :top)]
}

type Small = Int where -4 <= it <= 4

// Small numbers make many ties and many corners in line, which is where a search can go in circles.
test "the search ends with a line that fits or with hinges that fold" (
  more: List<(Side, Small, Small, Small)>,
) {
  var corners: List<Corner> = [corner(:under, 0, 0, 0), corner(:top, 0, 1, 0)]
  for (side, x, y, moment) in more { corners.push(corner(side, x, y, moment)) }
  corners.push(corner(:top, 5, 1, 3))
  match search(corners) {
    :line(line) => expect line.fits(corners)
    :hinges(hinges) => expect is_mechanism(hinges)
  }
}
