// What How to play says.
import test_tabs { css, open_tab }
import ./helpers { dot, lay, open_at, send, weights }
import ./spot

with test_tabs

test "the help describes the line as it's drawn, with no corners but those at the joints" {
  tab = open_tab("/")
  lay(tab, "CDABE")
  send(tab)
  tab.type("Replay", "40")
  expect tab.attribute(css(".thrust .line"), "d")
    == "M {spot.points(List.filled_by(6, joint => dot(tab, joint)))}"
  tab.click("How to play")
  expect tab.has_text(css(".help"), "It’s drawn straight from joint to joint, and shifts")
}

test "the help explains the swap, and lists its key" {
  tab = open_at(2, "")
  tab.click("How to play")
  tab.press("l")
  expect tab.has_text(css(".help li"), "Swap leader sends the leader to the back of the rope")
  expect tab.has_text(css(".shortcuts"), "Swap leader") and weights(tab) == "70, 90 and 80"
}

test "the help explains the nudge, and lists its key" {
  tab = open_at(2, "")
  tab.click("How to play")
  expect tab.has_text(
    css(".help li"),
    "Nudge says how many changes your own arch is from a crossing",
  )
  expect tab.has_text(css(".shortcuts"), "Nudge, or take its next step")
}
