// Going from one crevasse to another.
import test_tabs { css, open_tab }
import ./helpers { drawn_word, pile, send, stands, stars, travel }

with test_tabs

// This is README.md's example.
test "two clicks and a crossing earn three stars at The Doorstep, and the route lists what's ahead" {
  tab = open_tab("/")
  expect tab.texts(css("header h2")) == ["1 The Doorstep"] and drawn_word(tab) == "CDA"
  for card in ["Add B", "Add E"] { tab.click(card) }
  expect send(tab) == stands(135) and stars(tab, ".verdict") == 3
  tab.click("Route")
  expect tab.texts(css(":is(#stop-4, #stop-8, #stop-9) .stop-name small"))
    == ["5.2 m wide, 8 wedges", "7.1 m wide, 9 wedges", "Uncharted"]
}

test "each crevasse says what it has to carry" {
  tab = open_tab("/")
  travel(tab, 7)
  expect tab.texts(css(".loads"))
    == ["Climbers of 100, 150 and 120 kg, 1.2 m apart, on 32 cm of snow"]
}

test "the crevasse with the largest number can be crossed, and leads back to the first" {
  tab = open_tab("/")
  tab.store(:local, "journal", `{"at":9223372036854775807}`)
  tab.reload()
  expect tab.texts(css("header .count")) == ["9223372036854775807"]
  while tab.is_enabled("Hint") { tab.press("h") }
  send(tab)
  tab.click("Next crevasse")
  expect tab.texts(css("header h2")) == ["1 The Doorstep"]
  tab.reload()
  travel(tab, Int.max_value())
  expect pile(tab).size is 1..=2
}
