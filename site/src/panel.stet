// The panel beside the bench, which says how near the arch is to landing.
import icons { Icon }
import ./crevasse
import ./game
import ./plan
import ./words

pub view Panel() {
  <aside class="panel">
    <dl class="checks">
      <Check
        name="Bend"
        is_met={plan.fit.is_square}
        value={words.degrees(plan.fit.bend)}
        goal="needs {words.degrees(game.crevasse.bend())}"
      />
      <Check
        name="Gap"
        is_met={plan.fit.is_near}
        value={words.distance(plan.fit.gap)}
        goal="at most {words.distance(crevasse.reach)}"
      />
    </dl>
    <p class="advice" role="status">
      if plan.fit.lands { "It lands." } else { {words.advice(game.crevasse, plan.built, plan.fit)} }
    </p>
  </aside>
}

view Check(name: Str, is_met: Bool, value: Str, goal: Str) {
  <div class.met={is_met}>
    <dt>
      {name} if is_met { <Icon name={icons.check} aria-label="is right"/> }
    </dt>
    <dd><b>{value}</b>" "<small>{goal}</small></dd>
  </div>
}
