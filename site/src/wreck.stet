// The marks of a collapse: the four hinges, the cracks that open at them, and where the arch was.
import ./arch { Arch }
import ./attempt
import ./fall { Fold }
import ./layout
import ./spot { Spot }
import ./thrust { Corner }

pub view Hinges(built: Arch, hinges: [Corner]) {
  // Once the blocks have let go, the marks go back to the outline that they leave behind.
  live fold = Fold(hinges, if attempt.has_let_go { 0.0 } else { attempt.fall_seconds })

  <g class="wreck">
    for i, hinge in hinges key i {
      pivot = @fold.pivot(i)
      <g class="hinge" data-joint="{hinge.joint}">
        <polygon points={spot.points(@fold.crack(built, i))}/>
        <circle class="pulse" cx={pivot.x} cy={pivot.y} r="13"/>
        <circle class="pin" cx={pivot.x} cy={pivot.y} r="6"/>
      </g>
    }
  </g>
}

pub view Outline(built: Arch) {
  <g class="outline">
    for i, _ in built.blocks { <polygon points={spot.points(spot.corners(built, i))}/> }
  </g>
}

// The outline's letters are drawn apart from it, so that the dashed line can pass behind them.
pub view Letters(built: Arch) {
  <g class="letters">
    for block in built.blocks {
      stance = spot.stance_of(block)
      label = stance.at + Spot { y: F64(built.thickness) / 20.0 + 13.0 }.turned(stance.degrees)
      <text x={label.x} y={label.y}>{layout.letter(block.id)}</text>
    }
  </g>
}
