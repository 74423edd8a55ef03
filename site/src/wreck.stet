// The marks of a collapse: the four hinges, and the cracks that open at them.
import ./arch { Arch }
import ./attempt
import ./fall { Fold }
import ./spot
import ./thrust { Corner }

pub view Hinges(built: Arch, hinges: [Corner]) {
  // Once the blocks have let go, the marks go back to the outline that they leave behind.
  live fold = Fold(hinges, if attempt.has_let_go { 0.0 } else { attempt.fall_seconds })

  <g class="wreck">
    for i, hinge in hinges key i {
      pivot = @fold.pivot(i)
      <g class="hinge" data-joint="{hinge.joint}">
        <polygon points={spot.points(@fold.crack(built, i))}/>
        <circle class="pulse" cx={pivot.x} cy={pivot.y} r="13"/>
        <circle class="pin" cx={pivot.x} cy={pivot.y} r="6"/>
      </g>
    }
  </g>
}
