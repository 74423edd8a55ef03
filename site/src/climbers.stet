// The three climbers and their rope.
import ./crossing { Party }
import ./lineup { Leader }
import ./spot { Spot }
import ./walk { Figure }

const hip = Spot { y: -48.0 }

// `figures` and `party` have the leader first. The last climber's rope runs back over `trail` to a
// picket, which is at the trail's first spot. `snow` has the corners along the top of the arch.
pub view Climbers(
  figures: [Figure],
  party: Party,
  leader: Leader,
  trail: [Spot],
  snow: [Spot],
  is_cheering: Bool,
) {
  <path class="rope" d={rope(figures, trail, snow)}/>
  <path class="picket" d="M {trail[0].pair()} l -5 -20"/>
  for i, figure in figures key i {
    <g
      class="climber climber-{lineup.behind(leader)[i]}"
      transform="translate({figure.feet.pair()})"
    >
      <g class.turned={figure.faces_back}>
        <Climber figure={figure} kilograms={party.kilograms[i]} is_cheering={is_cheering}/>
      </g>
    </g>
  }
}

fn rope(figures: [Figure], trail: [Spot], snow: [Spot]) -> Text {
  // A sag can dip into a block between its corners, so it's tried against spots all along the top.
  var surface: List<Spot> = snow
  for i in 1..snow.size {
    for fifth in 1..5 { surface.push(snow[i - 1].toward(snow[i], F64(fifth) / 5.0)) }
  }

  var path = "M {spot.points(trail)}", from = trail[trail.size - 1]
  for figure in reverse figures {
    to = figure.feet + hip
    path.add(span(from, to, if figure.is_hanging { 0.0 } else { 24.0 }, surface))
    from = to
  }

  path
}

// A length of rope that sags, or else is pulled over any snow that's in its way.
fn span(from: Spot, to: Spot, sag: F64, snow: [Spot]) -> Text {
  var highest: Spot? = none, most_above = 0.0
  for corner in snow.filter(it => from.x < it.x < to.x) {
    share = (corner.x - from.x) / (to.x - from.x)
    above = from.toward(to, share).y + 2.0 * sag * share * (1.0 - share) - corner.y
    if above > most_above { (highest, most_above) = (corner, above) }
  }

  if highest is some(corner) {
    return span(from, corner, 0.0, snow) + span(corner, to, 0.0, snow)
  }

  " Q {(from.toward(to, 0.5) + Spot { y: sag }).pair()} {to.pair()}"
}

// A climber faces right, with their feet at the origin.
view Climber(figure: Figure, kilograms: Int, is_cheering: Bool) {
  live pack = F64(kilograms) / 4.0 - 4.0
  live lean = if figure.is_hanging { -24.0 } else { 5.0 - figure.slope / 4.0 }
  live arm = if is_cheering or figure.is_hanging { -115.0 } else { 12.0 * figure.paces.sin() }

  <path class="leg far-leg" d={leg(figure, -1.0)}/>
  <path class="leg" d={leg(figure, 1.0)}/>
  <g transform="translate({hip.pair()}) rotate({@lean.round()})">
    <rect
      class="pack"
      x={-7.0 - @pack}
      y={-28.0 - @pack}
      width={@pack}
      height={@pack + 22.0}
      rx="6"
    />
    <rect class="jacket" x="-10" y="-42" width="20" height="46" rx="9"/>
    <circle class="skin" cx="2" cy="-51" r="9"/>
    <path class="helmet" d="M -9 -51 a 11 11 0 0 1 22 -2 Z"/>
    <path class="goggles" d="M 5 -50 h 5"/>
    <g transform="translate(0 -33) rotate({@arm.round()})">
      <path class="axe" d="M 20 16 l 4 36 M 12 18 q 8 -5 17 1"/>
      <path class="sleeve" d="M 0 0 l 6 15 l 13 5"/>
    </g>
  </g>
}

// From the hip to the toe. `side` is 1 or -1, so that the two legs swing opposite ways.
fn leg(figure: Figure, side: F64) -> Text {
  reach = side * (5.0 + 8.0 * figure.paces.sin().abs()) * figure.paces.sin().sign()
  lift = 5.0 * max(side * figure.paces.cos(), 0.0) * figure.paces.sin().abs()
  foot = if figure.is_hanging {
    Spot { x: 22.0 + 5.0 * side, y: -16.0 }
  } else {
    Spot { x: reach, y: -4.0 - lift }.turned(figure.slope)
  }

  knee = hip.toward(foot, 0.5) + Spot { x: 4.0 + max(44.0 - (foot - hip).length(), 0.0) }
  "M {spot.points([hip, knee, foot, foot + Spot { x: 5.0 }.turned(figure.slope)])}"
}
