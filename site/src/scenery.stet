// The sky, the mountains and the ice. They run far past the frame, to fill a window of any shape.
must only panic explicitly

import random
import ./arch { Joint }
import ./spot { Spot }

// A skyline that wanders between `low` and `low - height`, and the shaded side of each of its
// peaks.
data Range { skyline: Text, caps: Text, shadows: Text }

fn range(seed: Int, low: F64, height: F64, spacing: F64) -> Range {
  var rng = random.new(seed), foot = Spot { x: -2600.0, y: low }
  var skyline = "M -2600 900 L {foot.pair()}", caps = "", shadows = ""
  while foot.x < 3200.0 {
    peak = Spot {
      x: foot.x + spacing * (0.6 + rng.float()),
      y: low - height * (0.5 + rng.float() / 2.0),
    }

    next = Spot { x: peak.x + spacing * (0.6 + rng.float()), y: low - height * rng.float() / 4.0 }
    shoulder = foot.toward(peak, 0.55) + Spot { x: 0.0, y: height * (rng.float() - 0.6) / 6.0 }
    notch = peak.toward(next, 0.4) + Spot { x: 0.0, y: height * (rng.float() - 0.3) / 6.0 }
    skyline.add(" {spot.points([shoulder, peak, notch, next])}")
    rib = [
      peak + Spot { x: spacing * 0.1, y: height * 0.25 },
      peak + Spot { x: -spacing * 0.12, y: height * 0.45 },
      Spot { x: peak.x + spacing * 0.3, y: low + 140.0 },
    ]

    (left, right) = (peak.toward(shoulder, 0.9), peak.toward(notch, 0.95))
    snowline = [
      right.toward(left, 0.2) - Spot { y: height * 0.06 },
      right.toward(left, 0.45) + Spot { y: height * 0.1 },
      right.toward(left, 0.65) - Spot { y: height * 0.05 },
    ]

    caps.add("M {spot.points([left, peak, right])} {spot.points(snowline)} Z")
    shadows.add("M {spot.points([next, notch, peak])} {spot.points(rib)} Z")
    foot = next
  }

  Range { skyline: "{skyline} V 900 Z", caps, shadows }
}

fn stars() -> Text {
  var rng = random.new(5), path = ""
  for _ in 0..260 {
    path.add("M {rng.between(-900, 1500)} {rng.between(-700, -190)} h 0.1")
  }

  path
}

const star_field = stars()

pub view Backdrop(seed: Int) {
  live far = range(seed, -70.0, 135.0, 100.0)
  live near = range(seed +% 1000, -5.0, 95.0, 85.0)

  <defs>
    <linearGradient id="sky" gradientUnits="userSpaceOnUse" x1="0" y1="-380" x2="0" y2="-70">
      <stop class="zenith" offset="0"/>
      <stop class="midsky" offset="0.6"/>
      <stop class="horizon" offset="1"/>
    </linearGradient>
    <linearGradient id="ice" gradientUnits="userSpaceOnUse" x1="0" y1="0" x2="0" y2="330">
      <stop offset="0" stop-color="#cfe6f7"/>
      <stop offset="0.22" stop-color="#7fbbdf"/>
      <stop offset="0.6" stop-color="#2a6aa3"/>
      <stop offset="1" stop-color="#10294f"/>
    </linearGradient>
    <linearGradient id="depths" x1="0" y1="0" x2="0" y2="1">
      <stop offset="0" stop-color="#2c6ca0"/>
      <stop offset="0.07" stop-color="#143a6b"/>
      <stop offset="0.2" stop-color="#08142f"/>
    </linearGradient>
  </defs>
  <rect x="-3000" y="-3000" width="7000" height="4000" fill="url(#sky)"/>
  <path class="stars" d={star_field}/>
  <path class="far-range" d={@far.skyline}/>
  <path class="caps" d={@far.caps}/>
  <path class="range-shadow" d={@far.shadows}/>
  <path class="near-range" d={@near.skyline}/>
  <path class="range-shadow" d={@near.shadows}/>
}

// The crevasse's back wall, from one lip to the other.
pub view Chasm(near: Spot, far: Spot) {
  fn rim(share: F64, drop: F64) -> Spot { near.toward(far, share) + Spot { y: drop } }

  live lip = spot.points([
    rim(-0.1, 30.0), rim(0.14, 44.0), rim(0.27, 38.0), rim(0.41, 54.0), rim(0.58, 46.0),
    rim(0.72, 55.0), rim(0.86, 42.0), rim(1.1, 50.0),
  ])

  <path fill="url(#depths)" d="M {@lip} V 1100 H {near.x - 100.0} Z"/>
  for share in [0.14, 0.41, 0.72] key share.bits() {
    <path class="flute" d="M {rim(share, 56.0).pair()} l 26 -3 l -6 90 l -9 170 l -7 -150 Z"/>
  }
  <polyline class="far-lip" points={@lip}/>
}

// Each ledge is drawn with the top of its face at the origin and the crevasse on its right.
pub view Ledge(face: Joint, is_far: Bool) {
  live top = spot.of(face.top)
  live mirror = if is_far { -1 } else { 1 }
  live foot = Spot { x: (spot.of(face.under).x - @top.x).abs(), y: spot.of(face.under).y - @top.y }
  live lip = "M -3000 0 H 0 L {@foot.pair()}"

  <g class="ledge" style.transform="translate({@top.x}px, {@top.y}px) scale({@mirror}, 1)">
    <path
      fill="url(#ice)"
      d="{@lip} l 3 22 l -14 34 l 9 40 l -8 38 l 22 62 l -4 70 l 38 130 l 30 900 H -3000 Z"
    />
    <path
      class="facet"
      d="M {@foot.pair()} l 3 22 l -14 34 l 9 40 l -8 38 l 22 62 l -4 70 l -48 -96 l 10 -58 l -22 -54 Z"
    />
    <path
      class="facet"
      d="M -150 30 l 22 60 l -12 52 l 10 110 l -42 -120 l 14 -48 Z M -330 30 l 16 80 l -22 130 l -14 -120 Z"
    />
    <path
      class="strata"
      d="M -5 72 q -90 -12 -190 2 t -240 -4 t -500 6 M 0 118 q -120 14 -230 0 t -260 6 t -500 -4 M 5 176 q -100 -14 -220 0 t -280 0 t -500 4"
    />
    <path
      class="icicles"
      d="M {@foot.pair()} l 3 22 l 2 34 l -6 -26 l -4 14 l -3 -20 l -5 9 l -2 -30 Z"
    />
    <path
      class="snow"
      d="{@lip} q 4 14 -12 14 q -30 -10 -62 -2 t -90 -6 t -120 2 t -150 -2 t -200 2 H -3000 Z"
    />
  </g>
}
