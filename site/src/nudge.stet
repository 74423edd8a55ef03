// A nudge toward the nearest arch that would earn another star, given a step at a time.
import worker
import ./attempt
import ./changes { Change }
import ./game
import ./journal { Stars }
import ./layout { Layout }
import ./lineup { Leader }
import ./plan
import ./scout

// The crevasse at which the player asked for it.
var asked_at: Int? = none

// There's none to earn after the third.
live next_star = Stars.of(game.stars_here + 1)

pub live is_allowed = @next_star is not none and not attempt.is_under_way
pub live is_on = @asked_at == game.number and @next_star is not none

// It mustn't come back when the player does, or when the stars are erased.
task end_for_good {
  run while @asked_at is not none and not @is_on

  close()
}

pub fn close() { @asked_at = none }

// What the last search found, and what it was asked. The stars go by the first order, so behind
// another leader there may be no goal.
data Finding { number: Int, leader: Leader, star: Stars, from: Layout, goal: Layout? }

var latest: Finding? = none

// A goal stays the nearest all the way to it, so following the advice takes no new search. If there
// was none, there's none from any other arch either.
live finding: Finding? = if @is_on
    and @latest is some(it)
    and it.number == game.number
    and it.leader == game.leader
    and it.star == @next_star
    and (it.goal.map(goal => changes.is_on_the_way(it.from, game.order, goal)) else true) {
  it
} else {
  none
}

live goal: Layout? = @finding?.goal

// The nudge starts again whenever this changes.
live occasion = (game.version, game.stars_here)

// The occasion on which the player asked to be shown the change.
var shown_on: (Int, Int)? = none

task look {
  run while @is_on
  restart on @occasion

  @shown_on = none
  if @finding is not none { return }
  star = @next_star else return
  (number, leader, place, from) = (game.number, game.leader, game.crevasse, game.order)
  least = journal.margin_for(star, game.par)

  // If the worker can't be loaded, the page holds still for the search, which is about a second.
  answer = await worker.run(() => scout.nearest(place, from, least))
  found = answer else scout.nearest(place, from, least)
  if found is none and leader == 0 { panic("the guide's arch will do") }
  @latest = Finding { number, leader, star, from, goal: found?.order }
}

// In `wedge_in_hand`, the picture has an arch that isn't laid yet, which the nudge doesn't speak
// of.
pub type Step =
  | off
  | looking
  | wedge_in_hand
  | needs_swap
  | will_do
  | counted(count: Int, change: Change)
  | shown(change: Change)

pub live step: Step = if not @is_on {
  :off
} else if plan.is_moving {
  :wedge_in_hand
} else if @goal is some(goal) {
  match changes.first(game.order, goal) {
    none => :will_do
    some(change) if @shown_on == @occasion => :shown(change)
    some(change) => :counted(changes.fewest(game.order, goal), change)
  }
} else if @finding is not none {
  :needs_swap
} else {
  :looking
}

// The wedge to change.
pub live marked = match @step {
  :counted(_, change) | :shown(change) => some(change.id)
  else => none
}

// The arch that the change would make. The view keeps room for it while a wedge is in hand.
pub live proposed = if @shown_on == @occasion and @goal is some(goal) {
  changes.first(game.order, goal).map(change => game.crevasse.build(change.made_to(game.order)))
} else {
  none
}

// The climbers are never out while there's a nudge.
tested claim if @is_on { attempt.crossing is none and not attempt.is_under_way }

// Whatever it says is about this crevasse, this leader, these stars and the arch that's in the
// picture.
tested claim if @step is :will_do | :counted(_, _) | :shown(_) {
  plan.order == game.order
    and @goal is some(goal)
    and game.crevasse.cross(goal)?.margin() is some(margin)
    and journal.score(margin, game.par).stars > game.stars_here
}

// Goes on to the next step.
pub fn press() {
  // A tab that slept finds out here that what it was saying is out of date.
  seen = @occasion
  game.catch_up()
  if not @is_allowed { return }
  match @step {
    :off => {
      attempt.cancel()
      @asked_at = game.number
    }
    :counted(_, _) if @occasion == seen => @shown_on = seen
    :shown(change) => game.make(change)
    else => {}
  }
}
