// The picture of the crevasse and the arch.
import ./arch { Arch, Block }
import ./attempt
import ./blocks { Snow }
import ./crevasse
import ./drag
import ./fall
import ./forces { ThrustLine }
import ./game
import ./layout
import ./nudge
import ./party { Party }
import ./plan
import ./scenery
import ./spot { Spot, Stance }
import ./wreck

live frame = spot.frame_around(game.crevasse.build(game.guide))

// The view has room for all that's drawn, but holds still under a block that's being dragged.
pub live in_view = @frame.pulled_back_for(
  if drag.held_block is none {
    plan.extended else plan.built
  } else {
    game.crevasse.build(game.order)
  },
  outlined: nudge.proposed,
)

live zoom = @frame.size.y / @in_view.size.y
live shift = @frame.corner - @in_view.corner * @zoom

// Once the arch has landed, the far ledge is cut or packed to meet it.
live far_face = if plan.fit.lands {
  plan.built.joints[plan.built.blocks.size]
} else {
  game.crevasse.seat.joint(game.crevasse.thickness)
}

live stances = if attempt.collapse is some(collapse) {
  fall.stances(plan.built, collapse.hinges, attempt.fall_seconds)
} else {
  plan.built.blocks.map(spot.stance_of)
}

// A fold starts slowly, so for this long the blocks are still about where they stood.
const barely_folded_seconds = 0.6

// The thrust line belongs to the arch as it stood. So it's left out once the fold shows, and comes
// back with the outline that the blocks leave behind.
live is_visibly_folding = attempt.collapse is not none
  and attempt.fall_seconds >= barely_folded_seconds
  and not attempt.has_let_go

pub view Scene() {
  <svg
    class="scene"
    class.landed={plan.fit.lands}
    class.falling={attempt.collapse is not none}
    viewBox="{@frame.corner.pair()} {@frame.size.pair()}"
    on.touchmove={if drag.is_block_lifted { event.prevent_default() }}
    role="img"
    aria-label="The crevasse, and an arch of {plan.built.blocks.size.with_noun("block", "blocks")}"
  >
    <g class="world" style.transform="translate({@shift.x}px, {@shift.y}px) scale({@zoom})">
      <World/>
    </g>
  </svg>
}

view World() {
  live seat = spot.at(game.crevasse.seat.x, game.crevasse.seat.y)

  <g transform="translate(0 {@seat.y / 2.0})"><scenery.Backdrop seed={game.number}/></g>
  <scenery.Chasm near={Spot {}} far={@seat}/>
  <scenery.Ledge face={plan.built.joints[0]} is_far={false}/>
  <scenery.Ledge face={@far_face} is_far={true}/>
  if attempt.has_let_go { <Outline class="outline" built={plan.built}/> }
  for i, block in plan.built.blocks { <Laid block={block} stance={@stances[i]}/> }
  <Party/>
  if plan.next_block is some(block) {
    <g class="ghost" key={block.id}><Laid block={block} stance={spot.stance_of(block)}/></g>
  }
  if not @is_visibly_folding { <ThrustLine/> }
  if nudge.step is :shown(change) and nudge.proposed is some(built) {
    <Proposal built={built} changed={change.id}/>
  }
  if forces.escapes and attempt.collapse is none { <LettersOverLine class="over-line"/> }
  if attempt.has_let_go { <LettersOverLine class="letters" are_upright={true}/> }
  if attempt.collapse is some(collapse) {
    <wreck.Hinges built={plan.built} hinges={collapse.hinges}/>
  }
  if not plan.fit.lands { <Aim seat={@seat}/> }
}

// From a block's middle to its top or its underside, in the picture's centimeters.
live half_thickness = F64(game.crevasse.thickness) / 2.0 / 10.0

view Laid(block: Block, stance: Stance) {
  // A falling block fades into the dark.
  live opacity = (3.0 - (stance.at.y - spot.stance_of(block).at.y) / 120.0).clamp(0.0, 1.0)

  // The cards are the way to do the same by the keys, or with a screen reader.
  <g
    class="block"
    role="presentation"
    class.held={drag.held_block == block.id}
    class.nudged={nudge.marked == block.id}
    on.pointerdown={drag.press_block(block.id, event.handle)}
    on.click={drag.click_block(block.id)}
    style.opacity="{@opacity}"
    style.transform="translate({stance.at.x}px, {stance.at.y}px) rotate({stance.degrees}deg)"
  >
    <Snow wedge={block.wedge} thickness={game.crevasse.thickness} is_flipped={block.is_flipped}/>
    <Letter id={block.id}/>
    if nudge.marked == block.id {
      <g transform="translate(0 {-@half_thickness - 2.0})">
        <path class="arrowhead" d="M 0 0 l -11 -17 h 22 Z"/>
      </g>
    }
  </g>
}

// A letter under a block has its middle this far from the snow, which is its own height in
// scene.css. So there's a gap between the two, even for the larger letters of a small screen.
const letter_clearance = 13.0

// The letters move under an arch that has landed, to be out of the thrust line's way.
live letter_drop = if plan.fit.lands { @half_thickness + letter_clearance } else { 0.0 }

// This goes in a group that has its block's stance, and leans with that unless it's turned back.
view Letter(id: Int, turn: F64 = 0.0) {
  <text style.transform="translateY({@letter_drop}px) rotate({turn}deg)">{layout.letter(id)}</text>
}

// A line that leaves the snow can still reach the letters, so then they're drawn again on top of
// it. Once the blocks have fallen, these are the letters of their outline.
view LettersOverLine(are_upright: Bool = false, ...g) {
  <g ...>
    for block in plan.built.blocks {
      stance = spot.stance_of(block)
      <g style.transform="translate({stance.at.x}px, {stance.at.y}px) rotate({stance.degrees}deg)">
        <Letter id={block.id} turn={if are_upright { -stance.degrees } else { 0.0 }}/>
      </g>
    }
  </g>
}

view Outline(built: Arch, ...g) {
  <g ...>
    for i, _ in built.blocks { <polygon points={spot.points(spot.corners(built, i))}/> }
  </g>
}

// The outline of the arch that a nudge's change would make.
view Proposal(built: Arch, changed: Int) {
  if built.blocks.find_where(block => block.id == changed) is some(position) {
    <polygon class="new-place" points={spot.points(spot.corners(built, position))}/>
  }
  <Outline class="proposal" built={built}/>
}

// The ring that the middle of the last face has to end in, and where that middle is now.
view Aim(seat: Spot) {
  live end = spot.at(plan.built.end.x, plan.built.end.y)

  <g class="aim" class.near={plan.fit.is_near}>
    <circle class="ring" cx={seat.x} cy={seat.y} r={crevasse.reach / 10}/>
    <circle class="tip" r="4" style.transform="translate({@end.x}px, {@end.y}px)"/>
  </g>
}
