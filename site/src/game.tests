import json
import test_tabs { css, open_tab, wait }
import ./helpers {
  advice, cross, drawn_word, lay, open_at, open_journal, pile, send, stars, travel, window,
}
import ./journal { Journal, Score }

with test_tabs

test "each crevasse keeps its own arch, even after a reload" {
  tab = open_tab("/")
  lay(tab, "")
  travel(tab, 3)
  lay(tab, "FeC")
  tab.reload()
  expect tab.texts(css("header h2")) == ["3 Wrong Way Up"] and drawn_word(tab) == "FeC"
  travel(tab, 1)
  expect (drawn_word(tab), pile(tab)) == ("", "ABCDE")
}

test "a closer crossing earns fewer stars, and the route keeps the best" {
  tab = open_tab("/")
  travel(tab, 2)
  cross(tab, "CFDABE")
  expect advice(tab)
    == "At its tightest, the line had 0 mm of snow to spare. Another star takes 22 mm."
  expect stars(tab, ".verdict") == 1
  cross(tab, "FBCADE")
  expect stars(tab, ".verdict") == 3
  cross(tab, "CFDABE")
  tab.click("Route")
  expect stars(tab, "#stop-2") == 3 and stars(tab, "#stop-1") == 0
  expect tab.texts(css(".stop-score small")) == ["54 mm"]
}

// The guide's arch has 54 mm to spare, so the second star comes at 22 mm and the third at 44 mm.
test "the route shows the stars that each better crossing earned, after a reload too" {
  tab = open_tab("/")
  travel(tab, 2)
  for (word, earned) in [("CFDABE", 1), ("BEFADC", 2), ("FBCADE", 3)] {
    cross(tab, word)
    expect stars(tab, ".verdict") == earned
    tab.reload()
    tab.click("Route")
    expect stars(tab, "#stop-2") == earned and stars(tab, ".route") == earned
    tab.click("Close")
  }
}

test "a collapse earns nothing, and nor does a crossing that's left part way" {
  tab = open_tab("/")
  tab.set_frame_rate(10)
  lay(tab, "CDABE")
  tab.click("Send the climbers")
  wait(1s)
  travel(tab, 2)
  wait(10s)
  cross(tab, "FEADCB")
  expect tab.is_visible("It hinged open") and not tab.is_visible("Next crevasse")
  tab.click("Route")
  expect stars(tab, ".route") == 0
}

test "play goes on while nothing can be saved, and is saved once there's room" {
  tab = open_tab("/")
  tab.set_storage_full(true)
  tab.click("Add B")
  tab.click("Flip D")
  tab.click("Undo")
  travel(tab, 2)
  travel(tab, 1)
  expect drawn_word(tab) == "CDAB"
  tab.set_storage_full(false)
  tab.click("Add E")
  tab.reload()
  expect drawn_word(tab) == "CDABE"
}

test "a failed save has one notice, which isn't repeated once it's dismissed" {
  tab = open_tab("/")
  tab.set_storage_full(true)
  tab.click("Add B")
  expect tab.texts(css(".notices")) == ["Your changes couldn't be saved on this device. Dismiss"]
  for control in ["Dismiss", "Add E", "Swap leader"] { tab.click(control) }
  expect not tab.is_visible("Dismiss") and drawn_word(tab) == "CDABE"
}

test "a double click sends the climbers, and doesn't skip their crossing" {
  tab = open_tab("/")
  lay(tab, "CDABE")
  tab.double_click("Send the climbers")
  tab.click("Skip to the end")
  tab.click("Next crevasse")
  expect tab.texts(css("header h2")) == ["2 Thin Morning"] and pile(tab) == "ABCDEF"
}

test "a journal that's been tampered with can't use a wedge twice" {
  tab = open_tab("/")
  tab.store(:local, "journal", `{"at":-4,"arches":[[1,"AAaZb"]]}`)
  tab.reload()
  expect (drawn_word(tab), pile(tab)) == ("Ab", "CDE")
}

test "the crevasse with the largest number can be crossed, and leads back to the first" {
  tab = open_tab("/")
  tab.store(:local, "journal", `{"at":9223372036854775807}`)
  tab.reload()
  expect tab.texts(css("header .count")) == ["9223372036854775807"]
  while tab.is_enabled("Hint") { tab.press("h") }
  send(tab)
  tab.click("Next crevasse")
  expect tab.texts(css("header h2")) == ["1 The Doorstep"]
  tab.reload()
  travel(tab, Int.max_value())
  expect pile(tab).size is 1..=2
}

type Scores = List<(Int, Score)> where it.size <= 3

test "any journal that can be read opens at a crevasse, with its scores on the route" (
  at: Int,
  word: Text,
  scores: Scores,
) {
  set_time_limit(120s)
  written = Journal {
    at,
    arches: Map.of([at], key => (key, word)),
    scores: Map.of(scores, it => it),
  }

  tab = open_journal(json.encode(written))
  expect tab.texts(css("header .count")) == ["{max(at, 1)}"] and tab.count(css(".far-range")) == 1
  tab.click("Route")
  expect stars(tab, ".route")
    == written.scores.keys().filter(key => key >= 1).sum(key => Int(written.scores[key].stars))
}

test "the hints lead across every charted crevasse and beyond, for three stars each" {
  set_time_limit(120s)
  tab = open_tab("/")
  for _ in 1..=9 {
    while tab.is_enabled("Hint") { tab.press("h") }
    send(tab)
    tab.click("Next crevasse")
  }

  tab.reload()
  expect tab.texts(css("header h2")) == ["10 The Hollow Rift"]
  tab.click("Route")
  expect stars(tab, ".route") == 27 and tab.count(css(".route li")) == 10
}

test "random play never breaks the page" {
  set_time_limit(480s)
  tab = open_tab("/")
  tab.set_frame_rate(4)
  lay(tab, "CDABE")
  tab.run_random_steps(120)
}

test "the widest crevasse fits a phone" {
  tab = open_at(8, "", screen: window(360, 740))
  cross(tab, "IdFaEBHCG")
  expect not tab.overflows_horizontally(css("html"))
  expect tab.bounding_boxes(css(".world > .block"))
    .all(box => 0.0 < box.x and box.x + box.width < 360.0)
}
