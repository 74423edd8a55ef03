// The picture of the crevasse and the arch.
import ./arch { Block }
import ./blocks { Snow }
import ./crevasse
import ./game
import ./layout
import ./plan
import ./scenery
import ./spot { Stance }

live frame = spot.frame_around(game.crevasse.build(game.crevasse.layout_of(game.crevasse.guide)))

// Once the arch has landed, the far ledge is cut or packed to meet it.
live far_face = if plan.fit.lands {
  plan.built.joints[plan.built.blocks.size]
} else {
  game.crevasse.seat.joint(game.crevasse.thickness)
}

pub view Scene() {
  live seat = spot.at(game.crevasse.seat.x, game.crevasse.seat.y)

  <svg
    class="scene"
    viewBox="{@frame.corner.pair()} {@frame.size.pair()}"
    role="img"
    aria-label="The crevasse, and an arch of {plan.built.blocks.size.with_noun("block", "blocks")}"
  >
    <scenery.Backdrop seed={game.number}/>
    <scenery.Chasm near={spot.Spot {}} far={@seat}/>
    <scenery.Ledge face={plan.built.joints[0]} is_far={false}/>
    <scenery.Ledge face={@far_face} is_far={true}/>
    for block in plan.built.blocks { <Laid block={block} stance={spot.stance_of(block)}/> }
    if plan.next_block is some(block) {
      <g class="ghost" key={block.id}><Laid block={block} stance={spot.stance_of(block)}/></g>
    }
    if not plan.fit.lands { <Aim seat={@seat}/> }
  </svg>
}

view Laid(block: Block, stance: Stance) {
  <g
    class="block"
    style.transform="translate({stance.at.x}px, {stance.at.y}px) rotate({stance.degrees}deg)"
  >
    <Snow wedge={block.wedge} thickness={game.crevasse.thickness} is_flipped={block.is_flipped}/>
    <text>{layout.letter(block.id)}</text>
  </g>
}

// The ring that the middle of the last face has to end in, and the way from there to it.
view Aim(seat: spot.Spot) {
  live end = spot.at(plan.built.end.x, plan.built.end.y)

  <g class="aim" class.near={plan.fit.is_near}>
    <circle class="ring" cx={seat.x} cy={seat.y} r={crevasse.reach / 10}/>
    <circle class="tip" r="4" style.transform="translate({@end.x}px, {@end.y}px)"/>
  </g>
}
