// What's kept between visits: the arch at each crevasse, and the best crossing of it.
import json { Json }

pub type Stars = Int where 1 <= it <= 3

// `margin` is the millimeters that were to spare.
pub data Score { margin: Int, stars: Stars }
Score is Json

pub data Journal { at: Int = 1, arches: Map<Int, Text> = Map(), scores: Map<Int, Score> = Map() }
pub Journal is Json

// The least margin that earns this many stars, where the guide's arch has a margin of `par`.
pub fn margin_for(stars: Stars, par: Int) -> Int { (par * 2 * (stars - 1)).ceil_div(5) }

pub fn score(margin: Int, par: Int) -> Score {
  // Matching the guide always gets full marks.
  claim if margin >= par >= 0 { result.stars == 3 }

  stars = if margin >= margin_for(3, par) {
    3
  } else if margin >= margin_for(2, par) {
    2
  } else {
    1
  }

  Score { margin, stars }
}

// The crevasses past the charted ones that the player has crossed, and the first that they haven't.
pub fn Journal.stops_after(self, last_charted: Int) -> List<Int> {
  var next = last_charted + 1
  while @scores.has(next) { next += 1 }
  (@scores.keys().filter(number => number > last_charted) + [next]).sorted()
}

pub fn Journal.record(edit self, number: Int, score: Score) {
  // A worse crossing never replaces a better one.
  claim @scores.get(number) is some(kept) and kept.margin >= score.margin
  claim every other, was in old @scores {
    @scores.get(other) is some(now) and now.margin >= was.margin
  }

  if @scores.get(number) is some(best) and best.margin >= score.margin { return }
  @scores[number] = score
}
