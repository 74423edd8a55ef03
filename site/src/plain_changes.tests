// A second way to count changes, from README.md's rules, for tests to compare the page with. An
// arch is just a word here, and this must call none of the page's code.

// Every word that's one change from this one, in the order that a nudge prefers them.
pub fn neighbors(word: Str, pile_size: Int) -> List<Text> {
  var all = List<Text>()
  for id in 0..pile_size {
    (capital, small) = ("ABCDEFGHI"[id..id + 1], "abcdefghi"[id..id + 1])
    rest = word.replace(capital, "").replace(small, "")
    (letter, flipped) = if word.contains(small) { (small, capital) } else { (capital, small) }
    for at in 0..=rest.size { all.push("{rest[..at]}{letter}{rest[at..]}") }
    if rest != word { all.extend([word.replace(letter, flipped), rest]) }
  }

  all.filter(it => it != word)
}

// The fewest changes to each word that takes at most `limit`, found by trying them all.
pub fn counts_from(start: Str, pile_size: Int, limit: Int = 99) -> Map<Text, Int> {
  var counts = Map.of([Text(start)], it => (it, 0)), newest: List<Text> = [Text(start)]
  for count in 1..=limit {
    reached = newest.flat_map(word => neighbors(word, pile_size))
    newest = Set.of(reached.filter(word => not counts.has(word))).keys()
    for word in newest { counts[word] = count }
  }

  counts
}
