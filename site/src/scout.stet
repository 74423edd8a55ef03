// Finds the arch that a nudge aims at.
import ./arch { Arch }
import ./balance
import ./changes
import ./crevasse { Crevasse }
import ./crossing { Crossing, Party }
import ./landings
import ./layout { Layout }
import ./statics
import ./thrust

// `count` is the changes that it takes, and `margin` the millimeters that it has to spare.
pub data Goal { order: Layout, count: Int, margin: Int }

// Of the arches that have at least `least` to spare, the one that takes the fewest changes. Of
// several, it's the one with the most to spare, and then the first as a word.
pub fn nearest(place: Crevasse, from: Layout, least: Int) -> Goal? {
  claim if result is some(goal) { is_true_of(goal, place, from) and goal.margin >= least }
  claim every other in landings.candidates(place) {
    if place.cross(other) returns some(crossed)
        and crossed.margin() returns some(margin)
        and margin >= least {
      comes_first(result, changes.fewest(from, other), margin, other)
    }
  }

  nearest_of(landings.candidates(place), place, from, least)
}

spec fn is_true_of(goal: Goal, place: Crevasse, from: Layout) -> Bool {
  goal.count == changes.fewest(from, goal.order)
    and place.cross(goal.order)?.margin() == goal.margin
}

// A goal was found, and in that order it's no later than an arch with this count and this margin.
spec fn comes_first(found: Goal?, count: Int, margin: Int, other: Layout) -> Bool {
  goal = found else return false
  if goal.count != count { return goal.count < count }
  if goal.margin != margin { return goal.margin > margin }
  goal.order.word() <= other.word()
}

fn nearest_of(candidates: [Layout], place: Crevasse, from: Layout, least: Int) -> Goal? {
  claim if result is some(goal) { is_true_of(goal, place, from) and goal.margin >= least }
  claim every other in candidates {
    if place.cross(other) returns some(crossed)
        and crossed.margin() returns some(margin)
        and margin >= least {
      comes_first(result, changes.fewest(from, other), margin, other)
    }
  }

  counts = candidates.map(order => changes.fewest(from, order))
  var steps = steps_to_try(place)
  for count in (counts.min() else 0)..=(counts.max() else 0) {
    invariant every k, other in candidates {
      if place.cross(other) returns some(crossed)
          and crossed.margin() returns some(margin)
          and margin >= least {
        counts[k] >= count
      }
    }

    var best: Goal? = none
    for i, order in candidates {
      invariant if best is some(it) {
        is_true_of(it, place, from) and it.margin >= least and it.count == count
      }

      invariant every k in 0..i {
        if counts[k] == count
            and place.cross(candidates[k]) returns some(crossed)
            and crossed.margin() returns some(margin)
            and margin >= least {
          comes_first(best, count, margin, candidates[k])
        }
      }

      if counts[i] != count { continue }
      needed = match best {
        none => least
        some(it) => if order.word() < it.order.word() { it.margin } else { it.margin + 1 }
      }

      built = place.build(order)
      if not place.fit(built).lands or has_weak_step(built, place.party, needed, edit steps) {
        continue
      }

      if place.cross(order)?.margin() is some(margin) and margin >= needed {
        best = Goal { order, count, margin }
      }
    }

    if best is not none { return best }
  }

  none
}

// The steps of a crossing, in an order that soon covers all of the arch.
fn steps_to_try(place: Crevasse) -> List<Int> {
  last = place.party.last_step(place.build(place.layout_of(place.guide)))
  List.filled_by(last + 1, step => Int(step)).sorted_by(step => step % 12)
}

// Crossing every arch would take minutes, but most are ruled out by a step that ruled out another.
// So the one that does it goes to the front.
fn has_weak_step(built: Arch, party: Party, needed: Int, edit steps: List<Int>) -> Bool {
  require not built.blocks.is_empty()
  claim if result
      and Crossing(built, party) returns crossed
      and crossed.margin() returns some(margin) {
    margin < needed
  }

  at = steps.find_where(step => is_weak(built, party, step, needed)) else return false
  step = steps.remove(at)
  steps.insert(0, step)
  true
}

fn is_weak(built: Arch, party: Party, step: Int, needed: Int) -> Bool {
  require not built.blocks.is_empty()
  claim if result
      and Crossing(built, party) returns crossed
      and crossed.margin() returns some(margin) {
    margin < needed
  }

  if not (0 <= step <= party.last_step(built)) { return false }
  climbers = party.at(built, step)

  // If the arch stands, its crossing has a line here, which is the one that's measured below.
  prove if Crossing(built, party) returns crossed and crossed.collapse is none {
    statics.holds(crossed.lines[step], built, climbers)
      and balance.judge(built, climbers) == :stands(crossed.lines[step])
  }

  // Finding that there's no line at all takes a tenth of the time that measuring one does.
  if thrust.search(statics.all_corners(built, climbers)) is :hinges(hinges) {
    prove if Crossing(built, party) returns crossed and crossed.collapse is none {
      every hinge in hinges { thrust.clears(crossed.lines[step], hinge) }
    }

    return true
  }

  if needed <= 0 { return false }
  :stands(line) = balance.judge(built, climbers) else return false
  spare = balance.margin(line, built, climbers)
  prove if Crossing(built, party) returns crossed and crossed.collapse is none {
    identical(crossed.lines[step], line)
      and identical(crossed.party.at(crossed.arch, step), climbers)
  }

  spare < needed
}
