import random { Rng }
import ./charted
import ./journal { Stars }
import ./layout { Placed }
import ./lineup { Leader }
import ./plain
import ./plain_changes
import ./uncharted

fn crevasse_at(number: Int) -> Crevasse {
  if number <= 8 { charted.crevasses[number - 1] } else { uncharted.make(number) }
}

fn margin_of(it: Crevasse, word: Str) -> Int? { it.cross(it.layout_of(word))?.margin() }

fn par_of(it: Crevasse) -> Int { margin_of(it, it.guide) else panic("the guide's arch falls") }

// The arch that's aimed at for this many stars, the changes that it takes and its margin.
fn aim(number: Int, word: Str, stars: Stars) -> (Text, Int, Int) {
  it = crevasse_at(number)
  goal = nearest(it, it.layout_of(word), journal.margin_for(stars, par_of(it))) else panic("none")
  (goal.order.word(), goal.count, goal.margin)
}

test aim {
  2, "FEADCB", 1   => ("FEBADC", 1, 46)
  2, "BECDAF", 1   => ("BECDAF", 0, 20)
  2, "BECDAF", 2   => ("BEDAFC", 1, 28)
  2, "FDACBE", 1   => ("FDACBE", 0, 0)
  3, "FeCa", 1     => ("FeCaBD", 2, 87)
  10, "cAGEBdH", 1 => ("GcEBDH", 3, 24)
  8, "", 1         => ("IfDABEHCG", 10, 54)
}

test "an arch with just the margin that's needed will do, and one that's a millimeter short won't" {
  it = crevasse_at(2)
  from = it.layout_of("BECDAF")
  expect (nearest(it, from, 20)?.count, nearest(it, from, 21)?.count) == (0, 1)
  expect nearest(it, from, 150) is none
}

fn any_word(edit rng: Rng, it: Crevasse) -> Text {
  var order = it.layout_of("")
  for _ in 0..rng.below(20) {
    order.add(Placed { id: rng.below(it.pile.size), is_flipped: rng.chance(0.25) })
  }

  order.word()
}

// Crosses every arch that takes no changes, then every one that takes one, and so on.
fn aim_plainly(it: Crevasse, par: Int, counted: [(Text, Int)], stars: Int) -> (Text, Int, Int) {
  for count in 0..99 {
    var will_do = List<(Int, Text)>()
    for (word, takes) in counted {
      if takes == count
          and margin_of(it, word) is some(margin)
          and journal.score(margin, par).stars >= stars {
        will_do.push((-margin, word))
      }
    }

    if will_do.sorted().first() is some((less, word)) { return (word, count, -less) }
  }

  panic("no arch will do")
}

fn landed(it: Crevasse) -> List<Text> {
  plain.endings(it).filter(ending => ending.lands()).map(ending => ending.word)
}

test "at the small crevasses, the aim is the one that trying every change and crossing finds" {
  set_time_limit(120s)
  number = each(1, 2, 3)
  it = crevasse_at(number)
  var rng = random.new(number + each(0, 10))
  from = any_word(edit rng, it)
  counts = plain_changes.counts_from(from, it.pile.size)
  counted = landed(it).map(word => (word, counts[word]))
  for stars in [Stars(1), 2, 3] {
    expect aim(number, from, stars) == aim_plainly(it, par_of(it), counted, stars)
  }
}

test "at the large crevasses and past the map, no arch is ruled out that crossing would choose" {
  set_time_limit(120s)
  number = each(4..=15)
  it = crevasse_at(number)
  words = landed(it)
  var rng = random.new(number)
  for stars in [Stars(1), 2, 3] {
    from = if stars == 2 { words[rng.below(words.size)] } else { any_word(edit rng, it) }
    counted = words.map(word => (word, changes.fewest(it.layout_of(from), it.layout_of(word))))
    expect (from, aim(number, from, stars)) == (from, aim_plainly(it, par_of(it), counted, stars))
  }
}

test "behind another leader, the aim is the one that crossing every arch in that order finds" {
  set_time_limit(120s)
  (number, leader) = (each(2, 3, 4, 7, 9), each(Leader(1), 2))
  it = crevasse_at(number)
  (led, par) = (it.led_by(leader), par_of(it))
  words = landed(it)
  var rng = random.new(number)
  for stars in [Stars(1), 2, 3] {
    from = it.layout_of(words[rng.below(words.size)])
    counted = words.map(word => (word, changes.fewest(from, it.layout_of(word))))
    goal = nearest(led, from, journal.margin_for(stars, par)) else panic("none")
    expect (goal.order.word(), goal.count, goal.margin)
      == aim_plainly(plain.after_swaps(it, leader), par, counted, stars)
  }
}

// The guide's arch has 38 mm there in the first order, so three stars take 31 mm.
test "at crevasse 6239, no arch earns three stars behind the second climber" {
  set_time_limit(120s)
  it = crevasse_at(6239)
  led = it.led_by(1)
  expect par_of(it) == 38
    and landed(it).filter_map(word => margin_of(led, word)).max() is some(16..=30)
  expect nearest(led, it.layout_of(""), 31) is none
}

// The page relies on this, to give the next advice without searching again.
test "from any arch that's on the way to a goal, a new search finds that same goal" {
  set_time_limit(120s)
  (number, word) = each((3, "FeCa"), (3, ""), (4, "hGDECBFa"), (4, "gAd"), (10, "cAGEBdH"))
  it = crevasse_at(number)
  (goal, count, margin) = aim(number, word, 1)
  nearer = plain_changes.neighbors(word, it.pile.size).filter(
    next => changes.is_on_the_way(it.layout_of(word), it.layout_of(next), it.layout_of(goal))
  )
  expect not nearer.is_empty()
  for next in nearer { expect aim(number, next, 1) == (goal, count - 1, margin) }
}
