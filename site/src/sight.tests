// What has to be in sight, on screens of several shapes.
import test_tabs { BoundingBox, BrowserTab, css, open_blank_tab, wait }
import ./helpers { drawn_word, lay_from_another_tab, open_journal }

with test_tabs

data Screen { width: Int, height: Int }

fn open_on(screen: Screen, number: Int, word: Str) -> BrowserTab {
  tab = open_journal(`{"at":` + "{number}}")
  tab.resize(screen.width, screen.height)
  lay_from_another_tab(tab, number, word)
  wait(1s)
  tab
}

fn Screen.shows(self, box: BoundingBox) -> Bool {
  0.0 <= box.x <= F64(@width) - box.width and 0.0 <= box.y <= F64(@height) - box.height
}

fn expect_in_the_clear(tab: BrowserTab, screen: Screen, count: Int) {
  blocks = tab.bounding_boxes(css(".world .block"))
  covers = tab.bounding_boxes(css("hgroup, .tools, .bench, .panel"))
  expect blocks.size == count and covers.size == 4
  for box in blocks {
    expect screen.shows(box) and not covers.any(it => it.overlaps(box))
  }
}

// These dive, curl up, climb steeply and curl back over the near ledge.
test "no block is off the screen, or behind the cards or the heading" {
  set_time_limit(120s)
  screen = each([(1280, 800), (1000, 660), (390, 800), (844, 390)].map(((width, height)) => Screen {
    width,
    height,
  }))

  tab = open_on(screen, 8, "")
  for word in ["IGFDEBHCA", "abcdefghi", "dHaCbEFgI", "igfHACBED"] {
    lay_from_another_tab(tab, 8, word)
    wait(1s)
    expect_in_the_clear(tab, screen, word.size)
  }
}

test "the view makes room for a wedge that's pointed at, and for a card that's being moved" {
  screen = Screen { width: 1280, height: 800 }
  tab = open_on(screen, 8, "IGFDEB")
  tab.hover("Add H")
  wait(1s)
  expect_in_the_clear(tab, screen, 7)

  tab.hover(css("h1"))
  lay_from_another_tab(tab, 8, "HIGFDEBCA")
  tab.press_in("Move wedge H", "space")
  for _ in 0..5 { tab.press("right") }
  wait(1s)
  expect_in_the_clear(tab, screen, 9)
}

test "on a phone on its side, the arch, the checks and the button are in sight of every card" {
  set_time_limit(120s)
  screen = each(
    Screen { width: 844, height: 390 },
    Screen { width: 932, height: 430 },
    Screen { width: 568, height: 320 },
  )
  tab = open_blank_tab()
  tab.add_touch_screen()
  tab.resize(screen.width, screen.height)
  tab.store(:local, "journal", `{"at":8}`)
  tab.visit("/")
  for step in [
    "Add I", "Add D", "Flip D", "Add F", "Add A", "Flip A", "Add E", "Add B", "Add H", "Add C",
    "Add G", "Flip G", "Flip G", "Take out G", "Add G",
  ] {
    tab.tap(step)
    wait(1s)
    expect_in_the_clear(tab, screen, drawn_word(tab).size)
    controls = tab.bounding_boxes(css(".checks > div, .buttons button, .sortable-row"))
    expect controls.size == 2 + 2 + 9
    for box in controls {
      expect screen.shows(box) and controls.count(it => it.overlaps(box)) == 1
    }
  }

  expect drawn_word(tab) == "IdFaEBHCG"
  for step in ["Send the climbers", "Skip to the end"] { tab.tap(step) }
  expect not tab.bounding_box("Next crevasse").overlaps(tab.bounding_box(css(".bench")))
}
