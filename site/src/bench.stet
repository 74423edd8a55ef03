// The two rows of cards: the wedges that are in the arch, and those that are still in the pile.
import icons { Icon }
import extra/sortable
import ./attempt
import ./blocks { Snow }
import ./drag
import ./game
import ./layout { Placed }
import ./nudge
import ./plan
import ./words

pub view Bench() {
  <div class="bench">
    <section class="arch-row">
      <h3>"Arch"<small>"Click to flip, drag to reorder"</small></h3>
      <sortable.Column board={drag.board} index={drag.arch_row} label="Arch">
        view row(placed) { <LaidCard placed={placed}/> }
      </sortable.Column>
    </section>
    <section class="pile-row">
      <h3>
        "Pile"
        <small>
          if game.order.spare().is_empty() {
            "Drop a wedge here to take it out"
          } else {
            "Click to add"
          }
        </small>
      </h3>
      <sortable.Column board={drag.board} index={drag.pile_row} label="Pile">
        view row(placed) { <SpareCard placed={placed}/> }
      </sortable.Column>
    </section>
  </div>
}

fn is_blamed(joint: Int) -> Bool {
  (attempt.collapse?.hinges else []).any(it => it.joint == joint)
}

view LaidCard(placed: Placed) {
  live letter = layout.letter(placed.id)
  live position = plan.order.position_of(placed.id)

  <button
    class="plain wedge-card"
    id="wedge-{placed.id}"
    aria-label="Flip {@letter}"
    aria-describedby="size-{placed.id}"
    class.hinged-before={@position is some(at) and is_blamed(at)}
    class.hinged-after={@position is some(at) and is_blamed(at + 1)}
    class.nudged={nudge.marked == placed.id}
    aria-pressed={placed.is_flipped}
    on.click={game.flip(placed.id)}
  >
    <Face placed={placed}/>
  </button>
  <button
    class="plain take-out"
    aria-label="Take out {@letter}"
    on.click={
      game.take_out(placed.id)
      Window.focus("wedge-{placed.id}")
    }
  >
    <Icon name={icons.x}/>
  </button>
}

view SpareCard(placed: Placed) {
  <button
    class="plain wedge-card"
    id="wedge-{placed.id}"
    aria-label="Add {layout.letter(placed.id)}"
    aria-describedby="size-{placed.id}"
    class.nudged={nudge.marked == placed.id}
    on.pointerenter={if not event.touch { plan.point_at(placed.id) }}
    on.pointerleave={plan.point_at(none)}
    on.click={
      plan.point_at(none)
      game.add(placed.id)
      Window.focus("wedge-{placed.id}")
    }
  >
    <Face placed={placed}/>
  </button>
}

view Face(placed: Placed) {
  wedge = game.crevasse.pile.get(placed.id) else return

  <svg viewBox="-76 -24 152 48" aria-hidden="true">
    <Snow wedge={wedge} thickness={game.crevasse.thickness} is_flipped={placed.is_flipped}/>
    <text>{layout.letter(placed.id)}</text>
  </svg>
  <span class="size" id="size-{placed.id}">
    <b>{words.degrees(wedge.bend(placed.is_flipped))}</b>
    " {words.meters(wedge.length)}"
  </span>
}
