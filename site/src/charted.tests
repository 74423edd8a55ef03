// A separate program, which worked in floating point, gave these margins in millimeters.
const margins = [136.3, 54.2, 88.4, 80.0, 58.2, 68.3, 56.1, 67.7]

test "the guide's arch lands and stands at every crevasse" {
  expect crevasses.size == margins.size
  for i, it in crevasses {
    expect it.layout_of(it.guide).word() == it.guide
    margin = it.cross(it.layout_of(it.guide))?.margin() else panic("{it.name} can't be crossed")
    expect F64(margin).is_near(margins[i], 2.0)
  }
}

test "no crevasse is solved by laying the pile as it comes" {
  for it in crevasses {
    for count in 1..=it.pile.size {
      expect it.cross(it.layout_of("ABCDEFGHI"[..count]))?.margin() is none
    }
  }
}
