// Finds the arch that a nudge aims at.
import ./arch { Arch }
import ./balance
import ./changes
import ./crevasse { Crevasse }
import ./crossing { Party }
import ./landings
import ./layout { Layout }
import ./statics
import ./thrust

// `count` is the changes that it takes, and `margin` the millimeters that it has to spare.
pub data Goal { order: Layout, count: Int, margin: Int }

// Of the arches that have at least `least` to spare, the one that takes the fewest changes. Of
// several, it's the one with the most to spare, and then the first as a word.
pub fn nearest(place: Crevasse, from: Layout, least: Int) -> Goal? {
  nearest_of(landings.candidates(place), place, from, least)
}

fn nearest_of(candidates: [Layout], place: Crevasse, from: Layout, least: Int) -> Goal? {
  counts = candidates.map(order => changes.fewest(from, order))
  var steps = steps_to_try(place)
  for count in 0..=(counts.max() else 0) {
    var best: Goal? = none
    for i, order in candidates {
      if counts[i] != count { continue }
      needed = match best {
        none => least
        some(it) => if order.word() < it.order.word() { it.margin } else { it.margin + 1 }
      }

      if has_weak_step(place.build(order), place.party, needed, edit steps) { continue }
      if place.cross(order)?.margin() is some(margin) and margin >= needed {
        best = Goal { order, count, margin }
      }
    }

    if best is not none { return best }
  }

  none
}

// The steps of a crossing, in an order that soon covers all of the arch.
fn steps_to_try(place: Crevasse) -> List<Int> {
  last = place.party.last_step(place.build(place.layout_of(place.guide)))
  List.filled_by(last + 1, step => Int(step)).sorted_by(step => step % 12)
}

// Crossing every arch would take minutes, but most are ruled out by a step that ruled out another.
// So the one that does it goes to the front.
fn has_weak_step(built: Arch, party: Party, needed: Int, edit steps: List<Int>) -> Bool {
  if built.blocks.is_empty() { return false }
  at = steps.find_where(step => is_weak(built, party, step, needed)) else return false
  step = steps.remove(at)
  steps.insert(0, step)
  true
}

fn is_weak(built: Arch, party: Party, step: Int, needed: Int) -> Bool {
  if not (0 <= step <= party.last_step(built)) { return false }
  climbers = party.at(built, step)

  // Finding that there's no line at all takes a tenth of the time that measuring one does.
  if thrust.search(statics.all_corners(built, climbers)) is :hinges(_) { return true }
  needed > 0
    and balance.judge(built, climbers) is :stands(line)
    and balance.margin(line, built, climbers) < needed
}
