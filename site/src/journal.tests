test "two stars take two fifths of the guide's margin, and three take four fifths" {
  expect [0, 21, 22, 43, 44].map(margin => Int(score(margin, 54).stars)) == [1, 1, 2, 2, 3]
}

test "a first or a better crossing is kept with its arch, and a tie or a worse one isn't" {
  var journal = Journal {}
  for (word, margin, kept) in [
    ("Ab", 0, Score { margin: 0, stars: 1, arch: "Ab" }),
    ("bA", 0, Score { margin: 0, stars: 1, arch: "Ab" }),
    ("BC", 30, Score { margin: 30, stars: 2, arch: "BC" }),
    ("CB", 29, Score { margin: 30, stars: 2, arch: "BC" }),
    ("cA", 31, Score { margin: 31, stars: 2, arch: "cA" }),
  ] {
    journal.record(2, word, 0, margin, 54)
    expect journal.scores[2] == kept
  }
}

// These stars were written by hand, and aren't what the arch would earn if it were sent again.
test "an old score gets an arch from a tie, along with the stars that the tie earned" {
  var journal = json.decode<Journal>(`{"scores":[[2,{"margin":28,"stars":3}]]}`)
  journal.record(2, "BECDAF", 0, 27, 54)
  expect journal.scores[2] == Score { margin: 28, stars: 3 }
  journal.record(2, "BEDAFC", 0, 28, 54)
  expect journal.scores[2] == Score { margin: 28, stars: 2, arch: "BEDAFC" }
}

test "a crevasse has one score, which is kept with the leader who earned it" {
  var journal = Journal {}
  for (leader, margin, kept) in [(1, 37, 1), (2, 37, 1), (0, 36, 1), (2, 46, 2), (0, 54, 0)] {
    journal.record(2, "FBCADE", leader, margin, 54)
    expect journal.scores.size == 1 and journal.scores[2].leader == kept
  }
}

test "in an older journal, the first climber leads and led everywhere" {
  journal = json.decode<Journal>(
    `{"at":2,"arches":[[2,"FB"]],"scores":[[2,{"margin":54,"stars":3,"arch":"FBCADE"}]]}`
  )
  expect journal.leader_at(2) == 0
  expect journal.scores[2] == Score { margin: 54, stars: 3, arch: "FBCADE", leader: 0 }
}

test "a journal takes another's better crossings, and keeps its own arches, leaders and ties" {
  var ours = json.decode<Journal>(`{"at":2,"scores":[[4,{"margin":9,"stars":1}]]}`)
  ours.keep(2, "FB", 1)
  for number in [1, 2, 3, 5] { ours.record(number, "A", 0, 9, 54) }
  var theirs = Journal {}
  for (number, margin) in [(1, 8), (2, 9), (3, 10), (4, 9), (6, 0)] {
    theirs.keep(number, "B", 2)
    theirs.record(number, "B", 2, margin, 54)
  }

  merged = ours.with_bests_of(theirs)
  expect [1, 2, 3, 4, 5, 6].map(number => merged.scores[number].arch else "").join("") == "AABBAB"
  expect merged == Journal { ..ours, scores: merged.scores } and merged.scores[3].leader == 2
}
