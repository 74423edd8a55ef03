import random { Rng }
import ./plain_changes { counts_from, neighbors }

fn count(from: Str, to: Str) -> Int { fewest(Layout.from_word(from, 9), Layout.from_word(to, 9)) }

test count {
  "", ""              => 0
  "FEADCB", "FEBADC"  => 1
  "ABCD", "DCBA"      => 3
  "", "IfDABEHCG"     => 10
  "IfDABEHCG", ""     => 9
  "cAGEBdH", "GcEBDH" => 3
}

// The words on the way from one arch to another.
fn way(from: Str, to: Str) -> List<Text> {
  var order = Layout.from_word(from, 9), words = List<Text>()
  while first(order, Layout.from_word(to, 9)) is some(change) {
    order = change.made_to(order)
    words.push(order.word())
  }

  words
}

test "the earliest letter goes first, and a wedge is moved before it's flipped" {
  expect way("cAGEBdH", "GcEBDH") == ["cGEBdH", "GcEBdH", "GcEBDH"]
  expect way("aBC", "BCA") == ["BCa", "BCA"]
  expect way("", "Ba") == ["A", "a", "Ba"]
}

test "of several places that would do, a wedge goes to the first" {
  expect way("BCD", "BA") == ["BACD", "BAD", "BA"]
}

// The letters' names make no difference to a count, so these starts stand for all that there are.
test "between any two arches of four wedges, the count is the one that trying every change finds" {
  var start = ""
  for i in 0..each(0..=4) { start.add(each("ABCD", "abcd")[i..i + 1]) }
  counts = counts_from(start, 4)
  expect counts.size == 633
  for word, fewest_found in counts { expect (word, count(start, word)) == (word, fewest_found) }
}

fn any_word(edit rng: Rng) -> Text {
  var order = Layout(9)
  for _ in 0..rng.below(30) {
    order.add(Placed { id: rng.below(9), is_flipped: rng.chance(0.3) })
  }

  order.word()
}

test "with nine wedges, no change saves more than one, and the first that saves one is taken" (
  seed: Int,
) {
  var rng = random.new(seed)
  (from, to) = (any_word(edit rng), any_word(edit rng))
  (total, words) = (count(from, to), way(from, to))
  expect neighbors(from, 9).all(word => count(word, to) >= total - 1)
  expect words.first() == neighbors(from, 9).first_where(word => count(word, to) < total)
  expect words.size == total and (words.last() else from) == to
}

fn is_between(from: Str, through: Str, to: Str) -> Bool {
  is_on_the_way(Layout.from_word(from, 9), Layout.from_word(through, 9), Layout.from_word(to, 9))
}

test is_between {
  "AB", "AB", "ABCD"   => true
  "AB", "ABD", "ABCD"  => true
  "AB", "ABCD", "ABCD" => true
  "AB", "A", "ABCD"    => false
  "AB", "BACD", "ABCD" => false
}
