// The picture of the crevasse and the arch.
import ./arch { Block }
import ./attempt
import ./blocks { Snow }
import ./climbers { Climbers }
import ./forces { ThrustLine }
import ./walk
import ./crevasse
import ./game
import ./layout
import ./plan
import ./scenery
import ./spot { Stance }

live frame = spot.frame_around(game.crevasse.build(game.crevasse.layout_of(game.crevasse.guide)))

// Once the arch has landed, the far ledge is cut or packed to meet it.
live far_face = if plan.fit.lands {
  plan.built.joints[plan.built.blocks.size]
} else {
  game.crevasse.seat.joint(game.crevasse.thickness)
}

pub view Scene() {
  live seat = spot.at(game.crevasse.seat.x, game.crevasse.seat.y)

  <svg
    class="scene"
    class.landed={plan.fit.lands}
    viewBox="{@frame.corner.pair()} {@frame.size.pair()}"
    role="img"
    aria-label="The crevasse, and an arch of {plan.built.blocks.size.with_noun("block", "blocks")}"
  >
    <scenery.Backdrop seed={game.number}/>
    <scenery.Chasm near={spot.Spot {}} far={@seat}/>
    <scenery.Ledge face={plan.built.joints[0]} is_far={false}/>
    <scenery.Ledge face={@far_face} is_far={true}/>
    <Party/>
    for block in plan.built.blocks { <Laid block={block} stance={spot.stance_of(block)}/> }
    if plan.next_block is some(block) {
      <g class="ghost" key={block.id}><Laid block={block} stance={spot.stance_of(block)}/></g>
    }
    <ThrustLine/>
    if not plan.fit.lands { <Aim seat={@seat}/> }
  </svg>
}

view Party() {
  live ground = plan.built.joints.map(joint => spot.of(joint.top))
  live step = if attempt.crossing is none { -walk.run_up } else { attempt.step }
  live figures = walk.figures(@ground, game.crevasse.party, @step)
  live picket = @ground[0] - spot.Spot { x: 175.0 }
  live walked =
    @ground.filter(top => attempt.crossing is not none and top.x < @figures[2].feet.x - 30.0)

  <Climbers
    figures={@figures}
    party={game.crevasse.party}
    trail={([@picket] + @walked).map(it => it - spot.Spot { y: 1.5 })}
    is_cheering={attempt.is_over and attempt.crossing?.margin() is not none}
  />
}

view Laid(block: Block, stance: Stance) {
  // The letters move under an arch that has landed, to be out of the thrust line's way.
  live label_drop = if plan.fit.lands { game.crevasse.thickness / 20 + 13 } else { 0 }

  <g
    class="block"
    style.transform="translate({stance.at.x}px, {stance.at.y}px) rotate({stance.degrees}deg)"
  >
    <Snow wedge={block.wedge} thickness={game.crevasse.thickness} is_flipped={block.is_flipped}/>
    <text style.transform="translateY({@label_drop}px)">{layout.letter(block.id)}</text>
  </g>
}

// The ring that the middle of the last face has to end in, and the way from there to it.
view Aim(seat: spot.Spot) {
  live end = spot.at(plan.built.end.x, plan.built.end.y)

  <g class="aim" class.near={plan.fit.is_near}>
    <circle class="ring" cx={seat.x} cy={seat.y} r={crevasse.reach / 10}/>
    <circle class="tip" r="4" style.transform="translate({@end.x}px, {@end.y}px)"/>
  </g>
}
