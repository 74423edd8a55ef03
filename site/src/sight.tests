// What has to be in sight, on screens of several shapes.
import test_tabs { BoundingBox, BrowserTab, css, open_blank_tab, wait }
import ./helpers {
  drawn_word, lay_from_another_tab, lead_from_another_tab, open_journal, send, weights,
}
import ./lineup { Leader }

with test_tabs

data Screen { width: Int, height: Int }

fn open_on(screen: Screen, number: Int, word: Str) -> BrowserTab {
  tab = open_journal(`{"at":` + "{number}}")
  tab.resize(screen.width, screen.height)
  lay_from_another_tab(tab, number, word)
  wait(1s)
  tab
}

fn Screen.shows(self, box: BoundingBox) -> Bool {
  0.0 <= box.x <= F64(@width) - box.width and 0.0 <= box.y <= F64(@height) - box.height
}

fn expect_in_the_clear(tab: BrowserTab, screen: Screen, count: Int) {
  blocks = tab.bounding_boxes(css(".world .block"))
  covers = tab.bounding_boxes(css("hgroup, .tools, .swap, .bench, .panel"))
  expect blocks.size == count and covers.size == 5
  for box in blocks {
    expect screen.shows(box) and not covers.any(it => it.overlaps(box))
  }
}

// These dive, curl up, climb steeply and curl back over the near ledge.
test "no block is off the screen, or behind the cards or the heading" {
  set_time_limit(120s)
  screen = each([(1280, 800), (1000, 660), (390, 800), (844, 390)].map(((width, height)) => Screen {
    width,
    height,
  }))

  tab = open_on(screen, 8, "")
  for word in ["IGFDEBHCA", "abcdefghi", "dHaCbEFgI", "igfHACBED"] {
    lay_from_another_tab(tab, 8, word)
    wait(1s)
    expect_in_the_clear(tab, screen, word.size)
  }
}

test "the view makes room for a wedge that's pointed at, and for a card that's being moved" {
  screen = Screen { width: 1280, height: 800 }
  tab = open_on(screen, 8, "IGFDEB")
  tab.hover("Add H")
  wait(1s)
  expect_in_the_clear(tab, screen, 7)

  tab.hover(css("h1"))
  lay_from_another_tab(tab, 8, "HIGFDEBCA")
  tab.press_in("Move wedge H", "space")
  for _ in 0..5 { tab.press("right") }
  wait(1s)
  expect_in_the_clear(tab, screen, 9)
}

test "on a phone on its side, the arch, the checks and the button are in sight of every card" {
  set_time_limit(120s)
  screen = each(
    Screen { width: 844, height: 390 },
    Screen { width: 932, height: 430 },
    Screen { width: 568, height: 320 },
  )
  tab = open_blank_tab()
  tab.add_touch_screen()
  tab.resize(screen.width, screen.height)
  tab.store(:local, "journal", `{"at":8}`)
  tab.visit("/")
  for step in [
    "Add I", "Add D", "Flip D", "Add F", "Add A", "Flip A", "Add E", "Add B", "Add H", "Add C",
    "Add G", "Flip G", "Flip G", "Take out G", "Add G",
  ] {
    tab.tap(step)
    wait(1s)
    expect_in_the_clear(tab, screen, drawn_word(tab).size)
    controls = tab.bounding_boxes(css(".checks > div, .buttons button, .sortable-row"))
    expect controls.size == 2 + 2 + 9
    for box in controls {
      expect screen.shows(box) and controls.count(it => it.overlaps(box)) == 1
    }
  }

  expect drawn_word(tab) == "IdFaEBHCG"
  send(tab, by: :finger)
  expect not tab.bounding_box("Next crevasse").overlaps(tab.bounding_box(css(".bench")))
}

fn open_phone(screen: Screen, journal: Str) -> BrowserTab {
  tab = open_blank_tab()
  tab.add_touch_screen()
  tab.resize(screen.width, screen.height)
  tab.store(:local, "journal", journal)
  tab.visit("/")
  tab
}

const phones =
  [(844, 390), (390, 844), (568, 320)].map(((width, height)) => Screen { width, height })

// None of these is off the screen or under another.
fn expect_apart(tab: BrowserTab, screen: Screen, selector: Str, count: Int) {
  boxes = tab.bounding_boxes(css(selector))
  expect boxes.size == count
  for box in boxes {
    expect screen.shows(box) and boxes.count(it => it.overlaps(box)) == 1
  }
}

test "on a phone, the arch, its outline, the checks, the cards and a nudge are in sight at every step" {
  set_time_limit(120s)
  screen = each(phones)
  tab = open_phone(screen, `{"at":8}`)
  tab.set_reduced_motion(true)

  // The smallest has no room for a nudge beside the whole of the advice, so its pile is scrolled
  // to.
  page = Screen { ..screen, height: max(screen.height, 350) }
  for _ in 0..21 {
    tab.tap(css("#nudge"))
    wait(50ms)
    panel = ".checks > div, .advice, .nudge, .buttons button"
    expect_apart(tab, page, "{panel}, .sortable-row", 15)
    expect_apart(tab, screen, "{panel}, .arch-row .sortable-row", 6 + drawn_word(tab).size)
    expect tab.bounding_box(css(".advice")).height >= 15.0
    if drawn_word(tab) != "" { expect_in_the_clear(tab, screen, drawn_word(tab).size) }
    if tab.is_visible("Do it") { expect_outline_in_the_clear(tab, screen) }
  }

  expect drawn_word(tab) == "IfDABEHCG"
}

fn expect_outline_in_the_clear(tab: BrowserTab, screen: Screen) {
  covers = tab.bounding_boxes(css("hgroup, .tools, .swap, .bench, .panel"))
  for box in tab.bounding_boxes(css(".proposal polygon")) {
    expect screen.shows(box) and not covers.any(it => it.overlaps(box))
  }
}

test "the view makes room for an outline that goes where the arch doesn't" {
  set_time_limit(120s)
  screen = each(Screen { width: 1280, height: 800 }, Screen { width: 844, height: 390 })
  tab = open_on(screen, 8, "IGFDEBHC")
  tab.press("n")
  for word in ["IGFDEBHC", "abcdefghi", "dHaCbEFgI", "igfHACBED"] {
    lay_from_another_tab(tab, 8, word)
    wait(50ms)
    tab.click("Show me")
    wait(1s)
    expect_outline_in_the_clear(tab, screen)
    expect_in_the_clear(tab, screen, word.size)
  }
}

test "on a phone that has no room to spare, a nudge doesn't push the buttons down" {
  tab = open_phone(Screen { width: 360, height: 740 }, `{"at":8,"arches":[[8,"IdFaEBHCG"]]}`)
  before = tab.bounding_box("Send the climbers")
  tab.press("n")
  wait(50ms)
  expect tab.is_visible("This arch will do. Send the climbers.")
  expect tab.bounding_box("Send the climbers").y < before.y + 0.5
}

test "on a phone, Nudge fits beside both of a finished crossing's buttons" {
  screen = each(phones)
  tab = open_phone(screen, `{"at":2,"arches":[[2,"BECDAF"]]}`)
  send(tab, by: :keys)
  expect_apart(tab, screen, ".buttons button", 3)
  expect not tab.overflows_horizontally(css(".buttons, .buttons button"))
}

test "on a phone, Swap leader is in sight with the weights, the arch, the checks and the button" {
  set_time_limit(120s)
  screen = each(phones)
  tab = open_phone(screen, `{"at":8,"arches":[[8,"IdFaEBHCG"]]}`)
  for listed in ["90, 80 and 70", "80, 70 and 90", "70, 90 and 80"] {
    tab.tap("Swap leader")
    wait(1s)
    expect weights(tab) == listed
    expect_apart(tab, screen, ".swap, .loads, h2, .tools, .checks > div, .buttons button", 8)
    expect_in_the_clear(tab, screen, 9)
  }

  expect not tab.overflows_horizontally(css("html, .swap"))
}

test "Swap leader isn't under the toast that a hint shows" {
  set_time_limit(120s)
  screen = each(phones + [Screen { width: 1280, height: 800 }])
  tab = open_on(screen, 8, "AB")
  tab.press("h")
  wait(1s)
  expect_apart(tab, screen, ".swap, .toast", 2)
}

fn screens(sizes: [(Int, Int)]) -> List<Screen> {
  sizes.map(((width, height)) => Screen { width, height })
}

test "on a short screen, a card's cross and Swap leader can be tapped, and there's a picture" {
  set_time_limit(120s)
  screen = each(screens([(640, 280), (640, 300), (427, 200)]))
  tab = open_phone(screen, `{"at":8,"arches":[[8,"IdFaEBHCG"]]}`)
  expect tab.bounding_box(css(".scene")).height >= 100.0
  tab.tap("Take out G")
  expect drawn_word(tab) == "IdFaEBHC" and tab.is_visible("Send the climbers")
  tab.tap("Swap leader")
  expect weights(tab) == "90, 80 and 70"
}

test "on a short screen, there's room for the sentence that says how a crossing went" {
  set_time_limit(120s)
  screen = each(screens([(640, 320), (800, 280), (667, 331)]))
  tab = open_phone(screen, `{"at":2}`)
  for (word, leader, said) in [
    ("FDACEB", 1, "At its tightest, the line had 6 mm of snow to spare. Another star takes 22 mm."),
    ("FEADCB", 0, "Their weight opened it at the near ledge, E–A, D–C and the far ledge."),
  ] {
    lay_from_another_tab(tab, 2, word)
    lead_from_another_tab(tab, 2, Leader(leader))
    send(tab, by: :keys)

    // Each takes at least two lines of 15 px.
    box = tab.bounding_box(css(".advice", text: said))
    expect box.height >= 30.0
    expect not tab.bounding_boxes(css(".replay, .buttons, .bench")).any(it => it.overlaps(box))
  }
}

test "on a phone either way up, the widest arch, its cards, the checks and the buttons are in sight" {
  screen = each(screens([(844, 390), (390, 844)]))
  tab = open_phone(screen, `{"at":8,"arches":[[8,"IdFaEBHCG"]]}`)
  expect_in_the_clear(tab, screen, 9)
  expect_apart(tab, screen, ".swap, .sortable-row, .checks > div, .advice, .buttons button", 15)
}
