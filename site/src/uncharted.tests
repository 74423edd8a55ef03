test "every uncharted crevasse has a way across, and is the same each time" {
  number = each(9..40)
  it = make(number)
  expect it == make(number) and it != make(number + 1)
  expect it.cross(it.layout_of(it.guide))?.margin() is some(20..=55)
}
