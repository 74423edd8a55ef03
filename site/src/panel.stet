// The panel beside the bench, which says how near the arch is to landing, and how a crossing went.
must only panic explicitly

import icons { Icon }
import ./attempt
import ./crevasse
import ./forces
import ./game
import ./journal
import ./nudge
import ./nudge_controls { NudgeButton, NudgeNote }
import ./plan
import ./replay { Replay }
import ./route { StarRow }
import ./words

pub view Panel() {
  <aside class="panel">
    if attempt.crossing is some(it) {
      <Outcome/>
      <Replay shown={it}/>
    } else {
      <Checks/>
    }
    <p class="advice" role="status">{@advice}</p>
    <NudgeNote/>
    <Buttons/>
  </aside>
}

live advice = if attempt.crossing is some(it) {
  if attempt.is_over or attempt.collapse is not none {
    words.outcome(it, game.par)
  } else {
    "If the line can’t stay in the snow, the arch will hinge open."
  }
} else {
  match forces.at_rest {
    none => words.advice(game.crevasse, plan.built, plan.fit)
    some(:stands(_)) => "It lands, and it carries its own weight. The orange line is the thrust, and has to stay in the snow."
    some(:falls(_)) =>
      "It lands, but no thrust line fits inside it. It can’t even carry its own weight."
  }
}

table Next | label: Str {
  send     | "Send the climbers"
  skip     | "Skip to the end"
  rebuild  | "Back to the arch"
  go_on    | "Next crevasse"
}

live is_ready = plan.fit.lands and not plan.is_moving

live next: Next = match attempt.crossing {
  none => :send
  some(_) if not attempt.is_over => :skip
  some(it) if it.collapse is none => :go_on
  else => :rebuild
}

pub fn do_next() {
  if not @is_ready { return }
  match @next {
    :send => {
      nudge.close()
      attempt.start()
    }
    :skip => attempt.finish()
    :rebuild => attempt.cancel()
    :go_on => game.go_on()
  }
}

view Buttons() {
  <div class="buttons">
    <NudgeButton/>
    if @next == :go_on { <button on.click={attempt.cancel()}>"Improve it"</button> }

    // This is one button throughout, so that it keeps the focus. The second click of a double click
    // is ignored, since the button would mean something else by then.
    <button
      class.primary={@next != :skip}
      disabled={not @is_ready}
      on.click={if event.click_count < 2 { do_next() }}
    >
      {@next.label}
    </button>
  </div>
}

view Outcome() {
  <h3 class="verdict">
    if not attempt.is_over and attempt.collapse is none {
      "Crossing…"
    } else if attempt.margin is some(margin) {
      "All three across"
      <StarRow count={journal.score(margin, game.par).stars}/>
    } else {
      "It hinged open"
    }
  </h3>
}

view Checks() {
  <dl class="checks">
    <Check
      name="Bend"
      is_met={plan.fit.is_square}
      value={words.degrees(plan.fit.bend)}
      goal="needs {words.degrees(game.crevasse.bend())}"
    />
    <Check
      name="Gap"
      is_met={plan.fit.is_near}
      value={words.distance(plan.fit.gap)}
      goal="at most {words.distance(crevasse.reach)}"
    />
  </dl>
}

view Check(name: Str, is_met: Bool, value: Str, goal: Str) {
  <div class.met={is_met}>
    <dt>
      {name} if is_met { <Icon name={icons.check} aria-label="is right"/> }
    </dt>
    <dd><b>{value}</b>" "<small>{goal}</small></dd>
  </div>
}
