import ./layout { Layout, Placed }
import ./plain

// The millimeters that each guide's arch has to spare. The stars go by these, so they mustn't
// drift.
const margins = [136.3, 54.2, 88.4, 80.0, 58.2, 68.3, 56.1, 67.7]

test "the guide's arch lands and stands at every crevasse" {
  expect crevasses.size == margins.size
  for i, it in crevasses {
    expect it.layout_of(it.guide).word() == it.guide
    margin = it.cross(it.layout_of(it.guide))?.margin() else panic("{it.name} can't be crossed")
    expect F64(margin).is_near(margins[i], 2.0)
    expect plain.walk(it, it.guide).margins.min() is some(best) and best.is_near(margins[i], 0.6)
  }
}

test "no crevasse is solved by laying the pile as it comes" {
  for it in crevasses {
    for count in 1..=it.pile.size {
      expect it.cross(it.layout_of("ABCDEFGHI"[..count]))?.margin() is none
    }
  }
}

data Census { landed: Int = 0, stood: Int = 0, stood_unflipped: Int = 0 }

// Tries every arch that starts with `order`, and has up to `flips` more wedges flipped.
fn survey(edit census: Census, it: Crevasse, order: Layout, flips: Int) {
  if it.cross(order) is some(crossing) {
    census.landed += 1
    if crossing.collapse is none {
      census.stood += 1
      if order.chain.all(placed => not placed.is_flipped) { census.stood_unflipped += 1 }
    }
  }

  for id in order.spare() {
    for flipped in 0..=min(flips, 1) {
      var longer = copy order
      longer.add(Placed { id, is_flipped: flipped == 1 })
      survey(edit census, it, longer, flips - flipped)
    }
  }
}

fn census_of(number: Int) -> Census {
  var census = Census {}
  survey(edit census, crevasses[number - 1], crevasses[number - 1].layout_of(""), 2)
  census
}

// This tries arches blindly, with up to two wedges flipped. The model finds the same counts with
// any number flipped, in survey.tests.
test "of all the arches at the first three crevasses, the right ones land and stand" {
  set_time_limit(120s)
  expect census_of(1) == Census { landed: 30, stood: 30, stood_unflipped: 30 }
  expect census_of(2) == Census { landed: 94, stood: 50, stood_unflipped: 50 }
  expect census_of(3) == Census { landed: 68, stood: 41, stood_unflipped: 0 }
}
