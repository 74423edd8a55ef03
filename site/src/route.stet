// The list of crevasses, with the best crossing of each.
must only panic explicitly

import icons { Icon }
import widgets/dialog
import ./arch
import ./charted
import ./game
import ./uncharted
import ./words

pub view Route(on.close) {
  <dialog.Dialog class="route" aria-label="The route" on.close={on.close()}>
    <header>
      <h2>"The route"</h2>
      <button class="ghost icon" aria-label="Close" on.click={on.close()}>
        <Icon name={icons.x}/>
      </button>
    </header>
    <ol>
      for i, it in charted.crevasses key i {
        <Stop
          number={i + 1}
          name={it.name}
          detail="{words.meters(arch.whole(it.seat.x))} wide, {it.pile.size} wedges"
          on.go={on.close()}
        />
      }
      for number in game.uncharted_stops {
        <Stop number={number} name={uncharted.name(number)} detail="Uncharted" on.go={on.close()}/>
      }
    </ol>
  </dialog.Dialog>
}

view Stop(number: Int, name: Str, detail: Str, on.go) {
  live score = game.scores.get(number)

  <li>
    <button
      class="plain"
      id="stop-{number}"
      aria-current={if number == game.number { "step" } else { none }}
      on.click={
        game.go_to(number)
        on.go()
      }
    >
      <span class="stop-number">"{number}"</span>
      <span class="stop-name"><b>{name}</b><small>{detail}</small></span>
      <span class="stop-score">
        <StarRow count={@score?.stars else 0}/>
        if @score is some(best) { <small>"{best.margin} mm"</small> }
      </span>
    </button>
  </li>
}

pub view StarRow(count: Int) {
  <span class="star-row" role="img" aria-label="{count} of 3 stars">
    for star in 1..=3 {
      <span class.earned={star <= count}><Icon name={icons.star}/></span>
    }
  </span>
}
