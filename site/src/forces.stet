// The thrust line, as it's drawn over the arch.
import ./attempt
import ./balance { Pressure, Verdict }
import ./plan
import ./spot { Spot }

// A joint is marked when the line is within this many millimeters of one of its ends.
const tight = 20.0

// How an arch that has landed bears its own weight, before anyone is sent over it.
pub live at_rest: Verdict? = if plan.fit.lands { balance.judge(plan.built, []) } else { none }

// Where the line crosses each joint. If there's no line, this is the one that came nearest.
live pressures = if attempt.crossing is some(it) {
  line = it.lines.get(attempt.tested_step) else it.collapse?.nearest
  climbers = it.party.at(it.arch, attempt.tested_step)
  line.map(found => balance.pressures(found, it.arch, climbers)) else []
} else {
  match @at_rest {
    some(:stands(line)) | some(:falls(balance.Collapse { nearest: some(line), .. })) =>
      balance.pressures(line, plan.built, [])
    else => []
  }
}

// The line leaves the snow, and is dashed.
pub live escapes = @pressures.any(it => it.spare < 0.0)

fn spot_of(pressure: Pressure) -> Spot { spot.at(pressure.x, pressure.y) }

pub view ThrustLine() {
  live path = "M {spot.points(@pressures.map(spot_of))}"

  if @pressures.is_empty() { return }
  <g class="thrust" class.escapes={@escapes}>
    <path class="glow" d={@path}/>
    <path class="line" d={@path}/>

    // In a collapse, a red dot means a hinge.
    if attempt.collapse is none {
      for i, pressure in @pressures key i {
        <circle
          r="3.4"
          class.tight={pressure.spare < tight}
          cx={spot_of(pressure).x}
          cy={spot_of(pressure).y}
        />
      }
    }
  </g>
}
