test "every uncharted crevasse has a way across, and is the same each time" {
  number = each(9..40)
  it = make(number)
  expect it == make(number) and it != make(number + 1)
  expect it.cross(it.layout_of(it.guide))?.margin() is some(20..=55)
}

// A journal has only a crevasse's number. If this fails, players' saved arches and scores would
// turn up at other puzzles than they were made for.
test "the uncharted crevasses are the ones that journals have been saved at" {
  expect List.filled_by(12, i => make(9 + i).guide).join(" ")
    == "EBCHDG CAdGHF ECGAHD FBeGCH HiFABED CDGBFH EfHAgCD DAFCBG GBDCEA fHACGe HgECFBA EHgBDC"

  it = make(1000)
  expect (it.guide, it.thickness, it.heading, it.party.rope) == ("CAEHDG", 280, 45, 1200)
  expect it.pile.map(wedge => "{wedge.length / 10}/{wedge.angle}").join(" ")
    == "110/30 120/20 80/20 100/10 110/10 70/20 80/25 70/5"
}
