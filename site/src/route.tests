// Going from one crevasse to another.
import test_tabs { css, open_tab }
import ./helpers { pile, send, travel }

with test_tabs

test "each crevasse says what it has to carry" {
  tab = open_tab("/")
  travel(tab, 7)
  expect tab.texts(css(".loads"))
    == ["Climbers of 100, 150 and 120 kg, 1.2 m apart, on 32 cm of snow"]
}

test "the crevasse with the largest number can be crossed, and leads back to the first" {
  tab = open_tab("/")
  tab.store(:local, "journal", `{"at":9223372036854775807}`)
  tab.reload()
  expect tab.texts(css("header .count")) == ["9223372036854775807"]
  while tab.is_enabled("Hint") { tab.press("h") }
  send(tab)
  tab.click("Next crevasse")
  expect tab.texts(css("header h2")) == ["1 The Doorstep"]
  tab.reload()
  travel(tab, Int.max_value())
  expect pile(tab).size is 1..=2
}
