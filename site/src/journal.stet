// What's kept between visits: the latest arch and leader at each crevasse, and its best crossing.
import json { Json }
import ./lineup { Leader }

pub type Stars = Int where 1 <= it <= 3

// `margin` is the millimeters that were to spare, and `arch` is the word for the arch that had them
// behind `leader`. Older journals didn't keep the arch, and in those climber 0 always led.
pub data Score { margin: Int, stars: Stars, arch: Text? = none, leader: Leader = 0 }
Score is Json

// Whether this stays the best after a crossing with that margin.
fn Score.outlasts(self, margin: Int) -> Bool {
  @margin > margin or (@margin == margin and @arch is not none)
}

pub data Journal {
  at: Int = 1,
  arches: Map<Int, Text> = Map(),
  leaders: Map<Int, Leader> = Map(),
  scores: Map<Int, Score> = Map(),
}

pub Journal is Json

pub fn Journal.leader_at(self, number: Int) -> Leader {
  claim result == if @leaders.has(number) { @leaders[number] } else { 0 }

  @leaders.get(number) else 0
}

// Keeps the latest arch and leader at a crevasse.
pub fn Journal.keep(edit self, number: Int, word: Str, leader: Leader) {
  claim @arches.get(number) == word and @leader_at(number) == leader

  // No other crevasse's are touched, and no score is.
  claim every other: Int {
    other == number
      or (@arches.get(other) == (old @arches).get(other)
        and @leaders.get(other) == (old @leaders).get(other))
  }

  claim identical(self, Journal { ..old self, arches: @arches, leaders: @leaders })

  @arches[number] = word
  if leader == 0 { @leaders.swap_remove(number) } else { @leaders[number] = leader }
}

// The least margin that earns this many stars, where the guide's arch has a margin of `par`.
pub fn margin_for(stars: Stars, par: Int) -> Int {
  claim if stars == 2 { 5 * (result - 1) < 2 * par <= 5 * result }
  claim if stars == 3 { 5 * (result - 1) < 4 * par <= 5 * result }

  (par * 2 * (stars - 1)).ceil_div(5)
}

pub fn score(margin: Int, par: Int) -> Score {
  claim result.margin == margin

  // Two stars take two fifths of the guide's margin, and three take four fifths.
  claim if par >= 0 {
    (result.stars >= 2) == (5 * margin >= 2 * par)
      and (result.stars == 3) == (5 * margin >= 4 * par)
  }

  // Matching the guide always gets full marks.
  claim if margin >= par >= 0 { result.stars == 3 }

  stars = if margin >= margin_for(3, par) {
    3
  } else if margin >= margin_for(2, par) {
    2
  } else {
    1
  }

  Score { margin, stars }
}

// The crevasses past the charted ones that the player has crossed, and the first that they haven't.
pub fn Journal.stops_after(self, last_charted: Int) -> List<Int> {
  claim every number, _ in @scores { number <= last_charted or result.has(number) }

  // There's always one to go on to, and none that skips a crevasse that's still to be crossed.
  claim any number in result { not @scores.has(number) }
  claim every number in result {
    number > last_charted
      and (@scores.has(number)
        or every earlier in last_charted + 1..number { @scores.has(earlier) })
  }

  var next = last_charted + 1
  while @scores.has(next) { next += 1 }
  (@scores.keys().filter(number => number > last_charted) + [next]).sorted()
}

pub fn Journal.record(edit self, number: Int, word: Str, leader: Leader, margin: Int, par: Int) {
  // A first or a better crossing is kept with its arch, its leader and the stars that it earned,
  // and so is a tie with a score that has no arch. Nothing else changes.
  spec is_best = match (old @scores).get(number) {
    none => true
    some(best) => margin > best.margin or (margin == best.margin and best.arch is none)
  }

  claim if is_best {
    @scores.get(number) is some(kept)
      and kept.arch == word
      and kept.leader == leader
      and kept.margin == margin
      and kept.stars == score(margin, par).stars
  } else {
    identical(self, old self)
  }

  claim every other: Int {
    other == number or @scores.get(other) == (old @scores).get(other)
  }

  claim identical(self, Journal { ..old self, scores: @scores })

  // A worse crossing never replaces a better one.
  claim @scores.get(number) is some(kept) and kept.margin >= margin
  claim every other, was in old @scores {
    @scores.get(other) is some(now) and now.margin >= was.margin
  }

  // An arch that's kept is lost only to a better one.
  claim every other, was in old @scores {
    was.arch is none
      or (@scores.get(other) is some(now) and (now == was or now.margin > was.margin))
  }

  if @scores.get(number) is some(best) and best.outlasts(margin) { return }
  @scores[number] = Score { ..score(margin, par), arch: Text(word), leader }
}

// This journal, with any better crossings that another has.
pub fn Journal.with_bests_of(self, other: Journal) -> Journal {
  claim identical(result, Journal { ..self, scores: result.scores })

  // A score gives way to a better one, or to a tie if it has no arch, and to nothing else.
  claim every number: Int {
    result.scores.get(number) == match (@scores.get(number), other.scores.get(number)) {
      (some(ours), some(theirs)) => {
        if theirs.margin > ours.margin or (theirs.margin == ours.margin and ours.arch is none) {
          some(theirs)
        } else {
          some(ours)
        }
      }
      (ours, none) => ours
      (none, theirs) => theirs
    }
  }

  // Neither journal's best crossing is ever lost to a worse one.
  claim every number, was in @scores {
    result.scores.get(number) is some(now) and now.margin >= was.margin
  }

  claim every number, was in other.scores {
    result.scores.get(number) is some(now) and now.margin >= was.margin
  }

  var scores = copy @scores
  for number, theirs in other.scores {
    if scores.get(number) is some(ours) and ours.outlasts(theirs.margin) { continue }
    scores[number] = theirs
  }

  Journal { ..self, scores }
}
