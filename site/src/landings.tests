import ./charted
import ./plain
import ./uncharted

test "the candidates have every arch that lands in the plain model, and few others" {
  set_time_limit(120s)
  it = each(charted.crevasses + [9, 13, 14, 1000].map(uncharted.make))
  words = candidates(it).map(order => order.word())
  (listed, landed) = (Set.of(words), plain.endings(it).filter(ending => ending.lands()))
  expect landed.filter(ending => not listed.has(ending.word)) == []
  expect words.size == listed.size and words.size <= landed.size * 11 / 10
}
