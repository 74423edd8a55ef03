// A chart of the snow to spare at each step, which is also a slider for going back over a crossing.
import ./attempt
import ./crossing { Crossing }
import ./spot { Spot }

const width = 300.0
const height = 44.0

// The top of the chart is the most that there could be to spare, with the line down the middle.
fn plot(it: Crossing, step: Int, margin: Int) -> Spot {
  Spot {
    x: width * F64(step) / F64(it.party.last_step(it.arch)),
    y: height * (1.0 - 2.0 * F64(margin) / F64(it.arch.thickness)),
  }
}

pub view Replay(shown: Crossing) {
  live step = attempt.tested_step
  live margin = attempt.margins.get(@step)
  live reading = if @margin is some(spare) { "{spare} mm to spare" } else { "no line fits" }

  // The chart doesn't give the ending away.
  live known = if attempt.is_over { shown.final_step() } else { @step }
  live curve = List.filled_by(@known + 1, i => plot(shown, i, attempt.margins.get(i) else 0))
  live cursor = plot(shown, @step, @margin else 0)

  <div class="replay">
    <svg viewBox="0 0 {width} {height}" preserveAspectRatio="none" aria-hidden="true">
      <path class="area" d="M 0 {height} {spot.points(@curve)} V {height} Z"/>
      <polyline class="curve" points={spot.points(@curve)}/>
      <path class="cursor" class.broken={@margin is none} d="M {@cursor.x} 0 V {height}"/>
    </svg>
    <input
      type="range"
      aria-label="Replay"
      aria-valuetext={@reading}
      min="0"
      max={shown.party.last_step(shown.arch)}
      disabled={not attempt.is_over}
      value={@step}
      on.input={attempt.rewind_to(value)}
    />
    <p>
      <span class="reading">{@reading}</span> if attempt.is_over { <span>"Drag to replay"</span> }
    </p>
  </div>
}
