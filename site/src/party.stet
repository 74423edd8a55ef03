// Puts the climbers in the picture, wherever the attempt has got to.
import ./attempt
import ./climbers { Climbers }
import ./fall { Fold }
import ./game
import ./plan
import ./spot { Spot }
import ./walk

// The picket that holds the rope is this many centimeters back from the edge.
pub const picket_distance = 175.0

// The rope leaves the snow at least this many centimeters behind the last climber, so that it
// slopes up to their hip and doesn't rise straight from their heels.
pub const rope_clearance = 30.0

live ground = plan.built.joints.map(joint => spot.of(joint.top))
live step = if attempt.crossing is none { -walk.run_up } else { attempt.step }
live standing = walk.figures(@ground, game.crevasse.party, @step)

live figures = if attempt.collapse is some(collapse) {
  fall.figures(plan.built, collapse.hinges, @standing, attempt.fall_seconds)
} else {
  @standing
}

live fold = attempt.collapse.map(it => Fold(it.hinges, attempt.fall_seconds))

// Where the tops of the first `count` joints are by now.
fn tops(count: Int) -> List<Spot> {
  if @fold is some(fold) { fold.tops(plan.built, count) } else { @ground[..count] }
}

live snow = if attempt.crossing is none or attempt.has_let_go { [] } else { tops(@ground.size) }

// The rope lies on the snow that the last climber has passed, for as long as that snow is there.
live trail = if attempt.crossing is none or @standing[2].feet.x < @ground[0].x {
  []
} else if attempt.has_let_go {
  [@ground[0]]
} else {
  tops(@ground.count(top => top.x < @standing[2].feet.x - rope_clearance))
}

fn lying_on(top: Spot) -> Spot { top - Spot { y: 1.5 } }

pub view Party() {
  <Climbers
    figures={@figures}
    party={game.crevasse.party}
    leader={game.leader}
    trail={([@ground[0] - Spot { x: picket_distance }] + @trail).map(lying_on)}
    snow={@snow.map(lying_on)}
    is_cheering={attempt.is_at_end and attempt.collapse is none}
  />
}
