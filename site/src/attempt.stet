// The climbers' try at the arch. The whole crossing is worked out first, and then played.
import ./crossing { Crossing }
import ./fall
import ./game
import ./journal
import ./plan
import ./walk

// They walk at this many steps a second, and slow down as the line nears the edge of the snow.
const full_pace = 32.0

var latest: Crossing? = none
var latest_version = 0
pub var step = -walk.run_up
pub var fall_seconds = 0.0
pub var is_over = false

// Any change to the arch or the leader ends the attempt.
live tried = if @latest_version == game.version { @latest } else { none }

// The climbers are walking or falling.
pub live is_under_way = @tried is not none and not @is_over

// A wedge that's being dragged makes another arch, which the attempt says nothing about.
pub live crossing = if plan.is_moving { none } else { @tried }
pub live margins = @tried?.margins() else []
pub live margin = @tried?.margin()

// The last tested step that the climbers have reached.
pub live tested_step = @step.floor().to_int_clamped(0, @tried?.final_step() else 0)

pub live is_at_end = @crossing is some(it) and @step >= last_drawn_step(it)

// The collapse, from the moment that the climbers reach it.
pub live collapse = if @is_at_end { @crossing?.collapse } else { none }

// The fold is over, and the blocks are falling.
pub live has_let_go = @collapse is not none and @fall_seconds > fall.folding_seconds

// Whatever is shown of a crossing is about the arch that's in the picture, and this crevasse's
// party in its present order.
tested claim if @crossing is some(it) { it.arch == plan.built and it.party == game.crevasse.party }

// Nothing is blamed before the climbers get to the position that has no line.
tested claim if @collapse is not none { @tested_step == @margins.size }

// However a crossing came to its end, it has been scored, and by this crevasse's guide.
tested claim if @is_over and @margin is some(margin) {
  stars = journal.score(margin, game.par).stars
  game.scores.get(game.number) is some(kept)
    and (kept.margin > margin
      or (kept.margin == margin and kept.stars == stars and kept.arch is not none))
}

pub fn start() {
  @latest = game.crevasse.cross(game.order)
  @latest_version = game.version
  @step = -walk.run_up
  @fall_seconds = 0.0
  @is_over = false
  if Window.matches_media("(prefers-reduced-motion: reduce)") { finish() }
}

pub fn cancel() { @latest = none }

// Goes straight to the end.
pub fn finish() {
  // There's no way out of here that leaves a crossing unscored.
  claim if old @margin is some(margin) { game.record_crossing(margin) called }

  it = @tried else return
  @step = last_drawn_step(it)
  @fall_seconds = fall.total_seconds
  @is_over = true
  if @margin is some(margin) { game.record_crossing(margin) }
}

// Shows one step of a crossing that's over. A collapse is held at the moment before it comes apart.
pub fn rewind_to(wanted: Int) {
  it = @tried else return
  @step = F64(min(wanted, it.final_step()))
  @fall_seconds = fall.folding_seconds
}

fn last_drawn_step(it: Crossing) -> F64 {
  F64(it.final_step()) + if it.collapse is none { walk.run_up } else { 0.0 }
}

task play {
  run while @is_under_way

  var last_frame = await Window.next_frame()
  loop {
    now = await Window.next_frame()

    // A hidden tab gets no frames, so a long gap counts as a short one.
    advance(min(now - last_frame, 100.0) / 1000.0)
    last_frame = now
  }
}

fn advance(seconds: F64) {
  it = @tried else return
  if @step < last_drawn_step(it) {
    caution = min(0.4 + F64(@margins.get(@tested_step) else 0) / 60.0, 1.0)
    @step = min(@step + full_pace * caution * seconds, last_drawn_step(it))
  } else if it.collapse is not none and @fall_seconds < fall.total_seconds {
    @fall_seconds += seconds
  } else {
    finish()
  }
}
