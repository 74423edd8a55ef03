// What has to be in sight, on screens of several shapes.
import test_tabs { BoundingBox, BrowserTab, css, wait }
import ./helpers {
  Screen, cross, drawn_word, lay_from_another_tab, lead_from_another_tab, open_at, phone, send,
  weights, will_do, window,
}
import ./lineup { Leader }

with test_tabs

// Either way up, and the smallest on its side.
const phones: List<Screen> = [phone(844, 390), phone(390, 844), phone(568, 320)]

fn Screen.shows(self, box: BoundingBox) -> Bool {
  0.0 <= box.x <= F64(@width) - box.width and 0.0 <= box.y <= F64(@height) - box.height
}

fn expect_in_the_clear(tab: BrowserTab, screen: Screen, count: Int) {
  blocks = tab.bounding_boxes(css(".world .block"))
  covers = tab.bounding_boxes(css("hgroup, .tools, .swap, .bench, .panel"))
  expect blocks.size == count and covers.size == 5
  for box in blocks {
    expect screen.shows(box) and not covers.any(it => it.overlaps(box))
  }
}

// These dive, curl up, climb steeply and curl back over the near ledge.
test "no block is off the screen, or behind the cards or the heading" {
  set_time_limit(120s)
  screen = each(window(1280, 800), window(1000, 660), window(390, 800), window(844, 390))
  tab = open_at(8, "", screen: screen)
  for word in ["IGFDEBHCA", "abcdefghi", "dHaCbEFgI", "igfHACBED"] {
    lay_from_another_tab(tab, 8, word)
    wait(1s)
    expect_in_the_clear(tab, screen, word.size)
  }
}

test "the view makes room for a wedge that's pointed at, and for a card that's being moved" {
  screen = window(1280, 800)
  tab = open_at(8, "IGFDEB", screen: screen)
  tab.hover("Add H")
  wait(1s)
  expect_in_the_clear(tab, screen, 7)

  tab.hover(css("h1"))
  lay_from_another_tab(tab, 8, "HIGFDEBCA")
  tab.press_in("Move wedge H", "space")
  for _ in 0..5 { tab.press("right") }
  wait(1s)
  expect_in_the_clear(tab, screen, 9)
}

test "on a phone on its side, the arch, the checks and the button are in sight of every card" {
  set_time_limit(120s)
  screen = each(phone(844, 390), phone(932, 430), phone(568, 320))
  tab = open_at(8, "", screen: screen)
  for step in [
    "Add I", "Add D", "Flip D", "Add F", "Add A", "Flip A", "Add E", "Add B", "Add H", "Add C",
    "Add G", "Flip G", "Flip G", "Take out G", "Add G",
  ] {
    tab.tap(step)
    wait(1s)
    expect_in_the_clear(tab, screen, drawn_word(tab).size)
    controls = tab.bounding_boxes(css(".checks > div, .buttons button, .sortable-row"))
    expect controls.size == 2 + 2 + 9
    for box in controls {
      expect screen.shows(box) and controls.count(it => it.overlaps(box)) == 1
    }
  }

  expect drawn_word(tab) == "IdFaEBHCG"
  send(tab, by: :finger)
  expect not tab.bounding_box("Next crevasse").overlaps(tab.bounding_box(css(".bench")))
}

// None of these is off the screen or under another.
fn expect_apart(tab: BrowserTab, screen: Screen, selector: Str, count: Int) {
  boxes = tab.bounding_boxes(css(selector))
  expect boxes.size == count
  for box in boxes {
    expect screen.shows(box) and boxes.count(it => it.overlaps(box)) == 1
  }
}

test "on a phone, the arch, its outline, the checks, the cards and a nudge are in sight at every step" {
  set_time_limit(120s)
  screen = each(phones)
  tab = open_at(8, "", screen: screen)
  tab.set_reduced_motion(true)

  // The smallest has no room for a nudge beside the whole of the advice, so its pile is scrolled
  // to.
  page = Screen { ..screen, height: max(screen.height, 350) }
  for _ in 0..21 {
    tab.tap(css("#nudge"))
    wait(50ms)
    panel = ".checks > div, .advice, .nudge, .buttons button"
    expect_apart(tab, page, "{panel}, .sortable-row", 15)
    expect_apart(tab, screen, "{panel}, .arch-row .sortable-row", 6 + drawn_word(tab).size)
    expect tab.bounding_box(css(".advice")).height >= 15.0
    if drawn_word(tab) != "" { expect_in_the_clear(tab, screen, drawn_word(tab).size) }
    if tab.is_visible("Do it") { expect_outline_in_the_clear(tab, screen) }
  }

  expect drawn_word(tab) == "IfDABEHCG"
}

fn expect_outline_in_the_clear(tab: BrowserTab, screen: Screen) {
  covers = tab.bounding_boxes(css("hgroup, .tools, .swap, .bench, .panel"))
  for box in tab.bounding_boxes(css(".proposal polygon")) {
    expect screen.shows(box) and not covers.any(it => it.overlaps(box))
  }
}

test "the view makes room for an outline that goes where the arch doesn't" {
  set_time_limit(120s)
  screen = each(window(1280, 800), window(844, 390))
  tab = open_at(8, "IGFDEBHC", screen: screen)
  tab.press("n")
  for word in ["IGFDEBHC", "abcdefghi", "dHaCbEFgI", "igfHACBED"] {
    lay_from_another_tab(tab, 8, word)
    wait(50ms)
    tab.click("Show me")
    wait(1s)
    expect_outline_in_the_clear(tab, screen)
    expect_in_the_clear(tab, screen, word.size)
  }
}

test "on a phone that has no room to spare, a nudge doesn't push the buttons down" {
  tab = open_at(8, "IdFaEBHCG", screen: phone(360, 740))
  before = tab.bounding_box("Send the climbers")
  tab.press("n")
  wait(50ms)
  expect tab.is_visible(will_do)
  expect tab.bounding_box("Send the climbers").y < before.y + 0.5
}

test "on a phone, Nudge fits beside both of a finished crossing's buttons" {
  screen = each(phones)
  tab = open_at(2, "BECDAF", screen: screen)
  send(tab, by: :keys)
  expect_apart(tab, screen, ".buttons button", 3)
  expect not tab.overflows_horizontally(css(".buttons, .buttons button"))
}

test "on a phone, Swap leader is in sight with the weights, the arch, the checks and the button" {
  set_time_limit(120s)
  screen = each(phones)
  tab = open_at(8, "IdFaEBHCG", screen: screen)
  for listed in ["90, 80 and 70", "80, 70 and 90", "70, 90 and 80"] {
    tab.tap("Swap leader")
    wait(1s)
    expect weights(tab) == listed
    expect_apart(tab, screen, ".swap, .loads, h2, .tools, .checks > div, .buttons button", 8)
    expect_in_the_clear(tab, screen, 9)
  }

  expect not tab.overflows_horizontally(css("html, .swap"))
}

test "Swap leader isn't under the toast that a hint shows" {
  set_time_limit(120s)
  screen = each(window(844, 390), window(390, 844), window(568, 320), window(1280, 800))
  tab = open_at(8, "AB", screen: screen)
  tab.press("h")
  wait(1s)
  expect_apart(tab, screen, ".swap, .toast", 2)
}

test "on a short screen, a card's cross and Swap leader can be tapped, and there's a picture" {
  set_time_limit(120s)
  screen = each(phone(640, 280), phone(640, 300), phone(427, 200))
  tab = open_at(8, "IdFaEBHCG", screen: screen)
  expect tab.bounding_box(css(".scene")).height >= 100.0
  tab.tap("Take out G")
  expect drawn_word(tab) == "IdFaEBHC" and tab.is_visible("Send the climbers")
  tab.tap("Swap leader")
  expect weights(tab) == "90, 80 and 70"
}

test "on a short screen, there's room for the sentence that says how a crossing went" {
  set_time_limit(120s)
  screen = each(phone(640, 320), phone(800, 280), phone(667, 331))
  tab = open_at(2, "", screen: screen)
  for (word, leader, said) in [
    ("FDACEB", 1, "At its tightest, the line had 6 mm of snow to spare. Another star takes 22 mm."),
    ("FEADCB", 0, "Their weight opened it at the near ledge, E–A, D–C and the far ledge."),
  ] {
    lay_from_another_tab(tab, 2, word)
    lead_from_another_tab(tab, 2, Leader(leader))
    send(tab, by: :keys)

    // Each takes at least two lines of 15 px.
    box = tab.bounding_box(css(".advice", text: said))
    expect box.height >= 30.0
    expect not tab.bounding_boxes(css(".replay, .buttons, .bench")).any(it => it.overlaps(box))
  }
}

test "on a phone either way up, the widest arch, its cards, the checks and the buttons are in sight" {
  screen = each(phone(844, 390), phone(390, 844))
  tab = open_at(8, "IdFaEBHCG", screen: screen)
  expect_in_the_clear(tab, screen, 9)
  expect_apart(tab, screen, ".swap, .sortable-row, .checks > div, .advice, .buttons button", 15)
}

test "the widest crevasse fits a phone" {
  tab = open_at(8, "", screen: window(360, 740))
  cross(tab, "IdFaEBHCG")
  expect not tab.overflows_horizontally(css("html"))
  expect tab.bounding_boxes(css(".world > .block"))
    .all(box => 0.0 < box.x and box.x + box.width < 360.0)
}

test "the tools fit in one row on a phone" {
  tab = open_at(1, "CDA", screen: phone(360, 740))
  boxes = tab.bounding_boxes(css(".tools button"))
  expect boxes.size == 7 and boxes.all(box => box.y == boxes[0].y and box.x + box.width < 360.0)
}
