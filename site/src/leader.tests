// Choosing who leads.
import test_tabs { css, open_tab }
import ./helpers { drawn_word, on_route, on_the_rope, open_journal, outcome, travel, weights }

with test_tabs

const collapses = "It hinged open"

fn stands(margin: Int, next_star: Int? = none) -> Text {
  said = "At its tightest, the line had {margin} mm of snow to spare."
  if next_star is some(needed) { "{said} Another star takes {needed} mm." } else { said }
}

test "the saved leader is first in the heading and the picture, and the stars take the same" {
  tab = open_journal(`{"at":2,"arches":[[2,"FBCADE"]],"leaders":[[2,1]]}`)
  expect weights(tab) == "90, 80 and 70"
  expect on_the_rope(tab) == [("red", 18.5), ("green", 16.0), ("yellow", 13.5)]
  expect outcome(tab) == stands(37, next_star: 44) and on_route(tab, 2) == (2, "37 mm")
}

test "Best arch brings back the leader too, in one change, and earns its score again" {
  tab = open_journal(
    `{"at":2,"arches":[[2,"FB"]],"scores":[[2,{"margin":6,"stars":1,"arch":"FDACEB","leader":1}]]}`
  )
  tab.click("Best arch")
  expect (drawn_word(tab), weights(tab)) == ("FDACEB", "90, 80 and 70")
  expect outcome(tab) == stands(6, next_star: 22) and tab.is_disabled("Best arch")
  tab.click("Undo")
  expect (drawn_word(tab), weights(tab)) == ("FB", "70, 90 and 80") and tab.is_disabled("Undo")
}

test "an older journal's best arch is crossed in the first order, whoever was leading" {
  tab = open_journal(
    `{"at":2,"arches":[[2,"BCEFAD"]],"leaders":[[2,1]],"scores":[[2,{"margin":7,"stars":1,"arch":"BCEFAD"}]]}`
  )
  expect outcome(tab) == collapses
  tab.click("Best arch")
  expect weights(tab) == "70, 90 and 80" and outcome(tab) == stands(7, next_star: 22)
}
