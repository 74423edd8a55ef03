import test_tabs { BrowserTab, css, open_tab, wait }
import ./helpers { block, cross, drawn_word, lay, number_in, transform, travel }

with test_tabs

test "a block in the picture is flipped by a click, and moved by a drag that doesn't flip it" {
  tab = open_tab("/")
  tab.drag(block("C"), block("A"))
  expect drawn_word(tab) == "DAC" and tab.texts(css(".arch-row text")) == ["D", "A", "C"]
  wait(1s)
  tab.click(block("A"))
  expect drawn_word(tab) == "DaC"
}

// Presses on one block and moves the pointer over another, without letting go.
fn carry(tab: BrowserTab, from: Str, to: Str) {
  target = tab.bounding_box(block(to))
  tab.hover(block(from))
  tab.pointer_down()
  tab.point_at(css("html"), target.x + target.width / 2.0, target.y + target.height / 2.0)
  wait(1s)
}

test "a drag in the picture shows the new arch, and Escape puts the old one back" {
  tab = open_tab("/")
  carry(tab, "A", "C")
  expect drawn_word(tab) == "ACD" and tab.texts(css(".arch-row text")) == ["C", "D", "A"]
  tab.press("escape")
  tab.pointer_up()
  expect drawn_word(tab) == "CDA"
}

test "a block that has slid under the pointer isn't flipped by the drop" {
  tab = open_tab("/")
  carry(tab, "A", "C")
  tab.pointer_up()
  expect drawn_word(tab) == "ACD" and tab.texts(css(".arch-row text")) == ["A", "C", "D"]
}

test "the view pulls back for a tall arch, and its blocks can still be dragged" {
  tab = open_tab("/")
  travel(tab, 5)
  lay(tab, "HgDFCEAb")
  wait(1s)
  expect tab.bounding_boxes(css(".world > .block")).all(box => box.y > 100.0)
  carry(tab, "C", "D")
  tab.pointer_up()
  expect drawn_word(tab) == "HgCDFEAb"
}

test "the blocks of an arch that dives can be dragged, and the view holds still meanwhile" {
  tab = open_tab("/")
  travel(tab, 8)
  lay(tab, "IGFDEBHCA")
  wait(1s)
  ring = tab.bounding_box(css(".ring"))
  carry(tab, "A", "I")
  expect tab.bounding_box(css(".ring")) == ring
  tab.pointer_up()
  expect drawn_word(tab) == "AIGFDEBHC"
}

// The chords of C, D and A slope at 45°, 30° and 7.5°, and are 90, 90 and 110 cm long.
test "the blocks, the arch's end and the ring are drawn where they really are" {
  tab = open_tab("/")
  expect tab.attribute(css(".ring"), "r") == "25"
  expect (number_in(tab, css(".ring"), "cx"), number_in(tab, css(".ring"), "cy")) == (435.0, -30.0)
  expect transform(tab, block("D")) == [102.6, -86.1, -30.0]
  expect transform(tab, css(".tip")) == [250.6, -123.0]
}

// The far face leans by 55°, so its top is 16.4 cm on from its middle and 11.5 cm above it.
test "the far ledge moves to meet an arch that lands" {
  tab = open_tab("/")
  far_ledge = css(".ledge + .ledge")
  expect transform(tab, far_ledge)[..2] == [451.4, -41.5]
  lay(tab, "CDABE")
  expect transform(tab, far_ledge)[..2] == [434.5, -32.0]
}

test "a collapse isn't shown on the other arch that a drag would make" {
  tab = open_tab("/")
  travel(tab, 2)
  cross(tab, "FEADCB")
  tab.press_in("Move wedge F", "space")
  tab.press("right")
  expect tab.count(css(".hinge")) == 0 and tab.is_disabled("Send the climbers")
  tab.press("escape")
  expect tab.count(css(".hinge")) == 4
}
