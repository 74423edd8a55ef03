// Where things are drawn in the picture.
import test_tabs { BrowserTab, css, open_tab, wait }
import ./helpers { block, cross, lay, middle_of, number_in, open_at, send, transform, travel }

with test_tabs

// The chords of C, D and A slope at 45°, 30° and 7.5°, and are 90, 90 and 110 cm long.
test "the blocks, the arch's end and the ring are drawn where they really are" {
  tab = open_tab("/")
  expect tab.attribute(css(".ring"), "r") == "25"
  expect (number_in(tab, css(".ring"), "cx"), number_in(tab, css(".ring"), "cy")) == (435.0, -30.0)
  expect transform(tab, block("D")) == [102.6, -86.1, -30.0]
  expect transform(tab, css(".tip")) == [250.6, -123.0]
}

// The far face leans by 55°, so its top is 16.4 cm on from its middle and 11.5 cm above it.
test "the far ledge moves to meet an arch that lands" {
  tab = open_tab("/")
  far_ledge = css(".ledge + .ledge")
  expect transform(tab, far_ledge)[..2] == [451.4, -41.5]
  lay(tab, "CDABE")
  expect transform(tab, far_ledge)[..2] == [434.5, -32.0]
}

// The line runs right through where D, G and F are, and whatever comes later is painted on top.
test "the dashed line passes behind the letters of a fallen arch" {
  tab = open_tab("/")
  travel(tab, 8)
  cross(tab, "ADIHebCGF")
  expect tab.texts(css(".escapes ~ .letters text")).join("") == "ADIHEBCGF"
  tab.click("Back to the arch")
  expect tab.count(css(".letters")) == 0
}

test "the dashed line passes behind the letters of an arch that can't carry itself, until it folds" {
  tab = open_tab("/")
  travel(tab, 3)
  lay(tab, "FBeaCD")
  over_line = css(".escapes ~ .over-line text")
  expect tab.texts(over_line).join("") == "FBEACD"
  expect transform(tab, css(".over-line g", text: "E")) == transform(tab, block("E"))
  tab.click("Send the climbers")
  expect tab.texts(over_line).join("") == "FBEACD"
  tab.click("Skip to the end")
  expect tab.count(css(".over-line")) == 0
  lay(tab, "FeCaDB")
  expect tab.count(css(".thrust")) == 1 and tab.count(css(".over-line")) == 0
}

fn middles(tab: BrowserTab, selector: Str) -> List<Spot> {
  tab.bounding_boxes(css(selector)).map(middle_of)
}

test "a fallen arch's letters are where they were under its blocks" {
  tab = open_at(2, "FEADCB")
  wait(1s)
  standing = middles(tab, ".world > .block text")
  send(tab)
  wait(1s)
  fallen = middles(tab, ".letters text")
  expect standing.size == 6 and tab.texts(css(".letters text")).join("") == "FEADCB"
  for i, place in standing { expect (fallen[i] - place).length() < 1.0 }
}
