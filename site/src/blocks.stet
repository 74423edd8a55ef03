// A sawn wedge of snow, as it's drawn both in the arch and on its card.
import ./arch { Wedge }
import ./spot { Spot }

pub view Snow(wedge: Wedge, thickness: Int, is_flipped: Bool) {
  live corners = spot.outline(wedge, thickness)

  <g class="wedge" class.flipped={is_flipped}>
    <polygon class="face" points={spot.points(@corners)}/>
    <polygon class="shade" points={spot.points(narrow_strip(@corners))}/>
    <path class="saw-marks" d={saw_marks(@corners, wedge.length / 160)}/>
  </g>
}

// The narrow side is shaded, so that it's easy to see which way up a slight wedge is.
fn narrow_strip(corners: [Spot]) -> List<Spot> {
  [corners[3].toward(corners[0], 0.24), corners[2].toward(corners[1], 0.24), corners[2], corners[3]]
}

fn saw_marks(corners: [Spot], count: Int) -> Text {
  var path = ""
  for i in 1..count {
    share = F64(i) / F64(count)
    (wide, narrow) =
      (corners[0].toward(corners[1], share), corners[3].toward(corners[2], share - 0.05))
    path.add(
      "M {spot.points([wide.toward(narrow, 0.12), wide.toward(narrow, 0.3 + 0.15 * F64(i % 3))])}"
    )
  }

  path
}
