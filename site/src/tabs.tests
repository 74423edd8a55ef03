// Two tabs that are both awake. asleep.tests has those in which one didn't hear the other.
import test_tabs { becomes_true, css, open_tab }
import ./helpers {
  ask_for_nudge, cross, drawn_word, lay, nudge_answer, ready_to_do_it, saved, stars, travel,
  will_do,
}

with test_tabs

test "two tabs that cross at once keep both arches, and the best score at each crevasse" {
  set_time_limit(120s)
  (first, second) = (open_tab("/"), open_tab("/"))
  travel(first, 2)
  for (tab, word) in [(first, "FBCADE"), (second, "CDABE")] {
    tab.set_frame_rate(4)
    lay(tab, word)
  }

  for tab in [first, second] { tab.click("Send the climbers") }
  expect becomes_true(30s, () => [first, second].all(tab => tab.is_visible("All three across")))
  travel(second, 2)
  expect drawn_word(second) == "FBCADE" and stars(first, ".verdict") == 3

  // Both are now at one crevasse, so a change in either ends the other's crossing.
  cross(second, "CFDABE")
  expect stars(second, ".verdict") == 1
  expect drawn_word(first) == "CFDABE" and not first.is_visible("All three across")
  first.click("Route")
  expect first.texts(css(".stop-score small")) == ["135 mm", "54 mm"]
  expect stars(first, "#stop-2") == 3
  first.click(css("#stop-1"))
  expect drawn_word(first) == "CDABE" and drawn_word(second) == "CFDABE"

  // The best arch here is the one that the first tab crossed.
  second.click("Best arch")
  expect drawn_word(second) == "FBCADE"
}

test "a tab that was left open doesn't erase the arch that another has built" {
  (idle, busy) = (open_tab("/"), open_tab("/"))
  idle.click("Flip D")
  lay(busy, "EBADC")
  idle.press("ctrl+z")
  idle.click("Flip C")
  busy.reload()
  expect drawn_word(busy) == "EBADc"
}

test "of two tabs that are about to do it, only the first does" {
  first = ready_to_do_it()
  second = open_tab("/")
  _ = ask_for_nudge(second)
  second.click("Show me")
  first.click("Do it")
  second.press("n")
  expect nudge_answer(second) == will_do
  expect (drawn_word(second), saved(second).arches[2]) == ("FEBADC", "FEBADC")
}

test "a reload opens the crevasse that any tab went to last, and no arch is lost" {
  (first, second) = (open_tab("/"), open_tab("/"))
  travel(first, 3)
  travel(second, 5)
  first.click("Add F")
  first.reload()
  expect first.texts(css("header .count")) == ["5"] and drawn_word(first) == ""
  travel(first, 3)
  expect drawn_word(first) == "F"
}
