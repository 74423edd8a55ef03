// Playing by finger, on a phone's screen.
import test_tabs { BrowserTab, css, wait }
import ./helpers { block, drawn_word, open_at, phone, pile }

with test_tabs

fn cards(tab: BrowserTab) -> Text { tab.texts(css(".arch-row text")).join("") }

// Rests a finger on one thing for this long, and slides it to another without lifting it.
fn slide(tab: BrowserTab, from: Str, to: Str, rest: Duration = 1s, finger: Int = 1) {
  (start, end) = (tab.bounding_box(from), tab.bounding_box(to))
  tab.finger_down(from, start.width / 2.0, start.height / 2.0, finger: finger)
  wait(rest)
  tab.finger_move(css("html"), end.x + end.width / 2.0, end.y + end.height / 2.0, finger: finger)
  wait(1s)
}

test "a tap adds a wedge or flips it, and leaves no ghost behind" {
  tab = open_at(1, "CDA", screen: phone(390, 800))
  tab.tap("Add B")
  tab.tap("Flip C")
  wait(1s)
  tab.tap(block("A"))
  expect drawn_word(tab) == "cDaB" and tab.count(css(".ghost")) == 0
}

test "a finger drags a block in the picture, and lifting it makes one change that flips nothing" {
  tab = open_at(1, "CDA", screen: phone(390, 800))
  slide(tab, block("A"), block("C"))
  expect (drawn_word(tab), cards(tab)) == ("ACD", "CDA")
  tab.finger_up()
  expect (drawn_word(tab), cards(tab)) == ("ACD", "ACD")
  wait(1s)
  tab.tap(block("D"))
  expect drawn_word(tab) == "ACd"
  tab.tap("Undo")
  tab.tap("Undo")
  expect drawn_word(tab) == "CDA" and tab.is_disabled("Undo")
}

test "a finger drags cards along the arch, into it and out of it" {
  tab = open_at(1, "CDA", screen: phone(390, 800))
  for (from, to, word, spare) in [
    ("Flip C", "Flip A", "DAC", "BE"),
    ("Add E", "Flip D", "EDAC", "B"),
    ("Flip A", "Add B", "EDC", "AB"),
  ] {
    slide(tab, from, to)
    tab.finger_up()
    wait(1s)
    expect (drawn_word(tab), cards(tab), pile(tab)) == (word, word, spare)
  }
}

test "a finger that doesn't rest first is scrolling, and changes nothing" {
  tab = open_at(1, "CDA", screen: phone(390, 800))
  (from, to) = each((block("A"), block("C")), ("Flip A", "Flip C"))
  slide(tab, from, to, rest: 0ms)
  tab.finger_up()
  expect drawn_word(tab) == "CDA" and tab.is_disabled("Undo")
}

test "a touch that's interrupted puts the arch back, and the next one works" {
  tab = open_at(1, "CDA", screen: phone(390, 800))
  (from, to) = each((block("A"), block("C")), ("Flip A", "Flip C"))
  slide(tab, from, to)
  expect drawn_word(tab) == "ACD"
  tab.cancel_touch()
  wait(1s)
  expect drawn_word(tab) == "CDA" and tab.is_disabled("Undo")
  slide(tab, from, to)
  tab.finger_up()
  expect (drawn_word(tab), cards(tab)) == ("ACD", "ACD")
}

test "a second finger on another block doesn't upset a drag" {
  tab = open_at(1, "CDA", screen: phone(390, 800))
  goal = tab.bounding_box(block("C"))
  slide(tab, block("A"), block("D"))
  expect drawn_word(tab) == "CAD"
  other = tab.bounding_box(block("D"))
  tab.finger_down(block("D"), other.width / 2.0, other.height / 2.0, finger: 2)
  tab.finger_move(css("html"), goal.x + goal.width / 2.0, goal.y + goal.height / 2.0)
  tab.finger_up()
  tab.finger_up(finger: 2)
  expect (drawn_word(tab), cards(tab)) == ("ACD", "ACD")
}
