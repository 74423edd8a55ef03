// What has to be in sight, on screens of several shapes.
import test_tabs { BoundingBox, BrowserTab, css, wait }
import ./helpers { lay_from_another_tab, open_journal }

with test_tabs

data Screen { width: Int, height: Int }

fn open_on(screen: Screen, number: Int, word: Str) -> BrowserTab {
  tab = open_journal(`{"at":` + "{number}}")
  tab.resize(screen.width, screen.height)
  lay_from_another_tab(tab, number, word)
  wait(1s)
  tab
}

fn Screen.shows(self, box: BoundingBox) -> Bool {
  0.0 <= box.x <= F64(@width) - box.width and 0.0 <= box.y <= F64(@height) - box.height
}

fn expect_in_the_clear(tab: BrowserTab, screen: Screen, count: Int) {
  blocks = tab.bounding_boxes(css(".world .block"))
  covers = tab.bounding_boxes(css("hgroup, .tools, .bench, .panel"))
  expect blocks.size == count and covers.size == 4
  for box in blocks {
    expect screen.shows(box) and not covers.any(it => it.overlaps(box))
  }
}

// These dive, curl up, climb steeply and curl back over the near ledge.
test "no block is off the screen, or behind the cards or the heading" {
  set_time_limit(120s)
  screen =
    each([(1280, 800), (1000, 660), (390, 800)].map(((width, height)) => Screen { width, height }))
  tab = open_on(screen, 8, "")
  for word in ["IGFDEBHCA", "abcdefghi", "dHaCbEFgI", "igfHACBED"] {
    lay_from_another_tab(tab, 8, word)
    wait(1s)
    expect_in_the_clear(tab, screen, word.size)
  }
}

test "the view makes room for a wedge that's pointed at, and for a card that's being moved" {
  screen = Screen { width: 1280, height: 800 }
  tab = open_on(screen, 8, "IGFDEB")
  tab.hover("Add H")
  wait(1s)
  expect_in_the_clear(tab, screen, 7)

  tab.hover(css("h1"))
  lay_from_another_tab(tab, 8, "HIGFDEBCA")
  tab.press_in("Move wedge H", "space")
  for _ in 0..5 { tab.press("right") }
  wait(1s)
  expect_in_the_clear(tab, screen, 9)
}
