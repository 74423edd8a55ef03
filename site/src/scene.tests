// Where things are drawn in the picture.
import test_tabs { css, open_tab }
import ./helpers { block, lay, number_in, transform }

with test_tabs

// The chords of C, D and A slope at 45°, 30° and 7.5°, and are 90, 90 and 110 cm long.
test "the blocks, the arch's end and the ring are drawn where they really are" {
  tab = open_tab("/")
  expect tab.attribute(css(".ring"), "r") == "25"
  expect (number_in(tab, css(".ring"), "cx"), number_in(tab, css(".ring"), "cy")) == (435.0, -30.0)
  expect transform(tab, block("D")) == [102.6, -86.1, -30.0]
  expect transform(tab, css(".tip")) == [250.6, -123.0]
}

// The far face leans by 55°, so its top is 16.4 cm on from its middle and 11.5 cm above it.
test "the far ledge moves to meet an arch that lands" {
  tab = open_tab("/")
  far_ledge = css(".ledge + .ledge")
  expect transform(tab, far_ledge)[..2] == [451.4, -41.5]
  lay(tab, "CDABE")
  expect transform(tab, far_ledge)[..2] == [434.5, -32.0]
}
