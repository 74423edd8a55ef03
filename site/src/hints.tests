// Hints, which lead to the guide's arch.
import test_tabs { css, open_tab }
import ./helpers { drawn_word, lay, send, stars, travel }

with test_tabs

test "a hint that takes wedges out says so, and Undo brings them back" {
  tab = open_tab("/")
  warning = "The guide’s arch goes another way. Undo brings yours back."
  travel(tab, 3)
  tab.click("Hint")
  expect drawn_word(tab) == "F" and not tab.is_visible(warning)
  lay(tab, "FEB")
  tab.click("Hint")
  expect drawn_word(tab) == "Fe" and tab.is_visible(warning)
  tab.click("Undo")
  expect drawn_word(tab) == "FEB"
}

test "the hints lead across every charted crevasse and beyond, for three stars each" {
  set_time_limit(120s)
  tab = open_tab("/")
  for _ in 1..=9 {
    while tab.is_enabled("Hint") { tab.press("h") }
    send(tab)
    tab.click("Next crevasse")
  }

  tab.reload()
  expect tab.texts(css("header h2")) == ["10 The Hollow Rift"]
  tab.click("Route")
  expect stars(tab, ".route") == 27 and tab.count(css(".route li")) == 10
}
