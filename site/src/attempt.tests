// Sending the climbers, and watching them cross.
import test_tabs { BrowserTab, css, open_tab, wait }
import ./charted
import ./helpers { advice, dot, drawn_word, feet, lay, on_route, open_at, pile, send }
import ./spot

with test_tabs

fn landed() -> BrowserTab {
  tab = open_tab("/")
  tab.set_frame_rate(10)
  tab.click("Add B")
  tab.click("Add E")
  tab
}

test "nobody can be sent, and no line is drawn, until the arch lands" {
  tab = open_tab("/")
  expect tab.is_disabled("Send the climbers") and tab.count(css(".thrust")) == 0
  lay(tab, "CDABE")
  expect tab.is_enabled("Send the climbers") and tab.count(css(".thrust circle")) == 6
}

test "the line shifts as they cross, and is drawn on every joint all the way" {
  set_time_limit(120s)
  tab = landed()
  first = charted.crevasses[0]
  joints = first.build(first.layout_of("CDABE")).joints
  resting = dot(tab, 2)
  var farthest_shift = 0.0
  tab.click("Send the climbers")
  while tab.is_visible("Skip to the end") {
    for i, joint in joints {
      (under, top, drawn) = (spot.of(joint.under), spot.of(joint.top), dot(tab, i))
      expect (drawn - under).length() + (top - drawn).length() < (top - under).length() + 0.001
    }

    farthest_shift = max(farthest_shift, (dot(tab, 2) - resting).length())
    wait(200ms)
  }

  expect farthest_shift > 4.0

  // The very best line has 136.3 mm, and the page looks for it in whole millimeters.
  expect advice(tab) == "At its tightest, the line had 135 mm of snow to spare."
  expect feet(tab, 2).x > spot.of(joints[5].top).x
}

test "changing the arch calls the climbers back, and they start afresh" {
  tab = landed()
  waiting = feet(tab, 0)
  tab.click("Send the climbers")
  wait(2s)
  expect feet(tab, 0).x > 100.0
  tab.click("Flip D")
  tab.click("Flip D")
  wait(10s)
  expect feet(tab, 0) == waiting and not tab.is_visible("All three across")

  tab.click("Send the climbers")
  expect feet(tab, 0) == waiting
  tab.click("Skip to the end")
  expect tab.is_visible("All three across")
}

test "someone who asked for less motion gets the result at once" {
  tab = landed()
  tab.set_reduced_motion(true)
  tab.click("Send the climbers")
  expect tab.is_visible("All three across")
}

test "a double click sends the climbers, and doesn't skip their crossing" {
  tab = open_tab("/")
  lay(tab, "CDABE")
  tab.double_click("Send the climbers")
  tab.click("Skip to the end")
  tab.click("Next crevasse")
  expect tab.texts(css("header h2")) == ["2 Thin Morning"] and pile(tab) == "ABCDEF"
}

test "Improve it goes back to the arch that was crossed, and keeps its score" {
  tab = open_at(2, "BECDAF")
  send(tab)
  expect tab.count(css(".checks")) == 0
  tab.click("Improve it")
  expect tab.texts(css("header h2")) == ["2 Thin Morning"] and drawn_word(tab) == "BECDAF"
  expect tab.texts(css(".checks dt")).map(name => name.lower_ascii()) == ["bend", "gap"]
  expect tab.is_enabled("Send the climbers") and tab.is_disabled("Undo")
  expect on_route(tab, 2) == (1, "20 mm")
}
