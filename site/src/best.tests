// Keeping the arch that earned the best score, and laying it again.
import test_tabs { BrowserTab, open_tab, wait }
import ./helpers {
  advice, collapses, cross, drawn_word, feet, lay, on_route, open_journal, pile, send, stands,
  travel, weights,
}

with test_tabs

fn best_arch(tab: BrowserTab) -> Text {
  tab.click("Clear the arch")
  tab.click("Best arch")
  drawn_word(tab)
}

test "the best arch outlasts a worse one and a reload, and is laid as one change" {
  tab = open_tab("/")
  travel(tab, 3)
  cross(tab, "FBaDeC")
  cross(tab, "CBaDeF")
  expect advice(tab).starts_with("At its tightest, the line had 52 mm")
  tab.click("Clear the arch")
  travel(tab, 1)
  expect tab.is_disabled("Best arch")
  tab.reload()
  travel(tab, 3)
  tab.click("Best arch")
  expect drawn_word(tab) == "FBaDeC" and tab.is_disabled("Best arch")
  tab.click("Undo")
  expect drawn_word(tab) == "" and tab.is_enabled("Best arch")
  tab.click("Redo")
  expect drawn_word(tab) == "FBaDeC"
  send(tab)
  expect advice(tab).starts_with("At its tightest, the line had 64 mm")
}

test "a better crossing replaces the best arch, and a tie doesn't" {
  tab = open_tab("/")
  travel(tab, 3)
  for word in ["FBaDeC", "FeCaBD", "FeCaDB"] { cross(tab, word) }
  expect advice(tab).starts_with("At its tightest, the line had 87 mm")
  tab.click("Best arch")
  expect drawn_word(tab) == "FeCaBD" and on_route(tab, 3) == (3, "87 mm")
}

test "a collapse is never the best arch, and a crossing with nothing to spare can be" {
  tab = open_tab("/")
  travel(tab, 2)
  cross(tab, "FEADCB")
  expect tab.is_visible("It hinged open") and tab.is_disabled("Best arch")
  tab.click("Clear the arch")
  expect tab.is_disabled("Best arch")
  cross(tab, "FDACBE")
  tab.click("Hint")
  expect drawn_word(tab) == "FB"
  tab.click("Best arch")
  expect drawn_word(tab) == "FDACBE"
  cross(tab, "FEADCB")
  expect best_arch(tab) == "FDACBE" and on_route(tab, 2) == (1, "0 mm")
}

test "an old journal's score has no arch until a crossing ties it" {
  tab = open_journal(`{"at":2,"arches":[[2,"FBCADE"]],"scores":[[2,{"margin":28,"stars":2}]]}`)
  expect drawn_word(tab) == "FBCADE" and on_route(tab, 2) == (2, "28 mm")
  cross(tab, "BECDAF")
  tab.click("Clear the arch")
  expect tab.is_disabled("Best arch")
  cross(tab, "BEDAFC")
  expect best_arch(tab) == "BEDAFC" and on_route(tab, 2) == (2, "28 mm")
}

test "laying the best arch calls the climbers back, sends nobody and is saved" {
  tab = open_tab("/")
  tab.set_frame_rate(10)
  waiting = feet(tab, 0)
  cross(tab, "CDABE")
  lay(tab, "EDCAB")
  tab.click("Send the climbers")
  wait(2s)
  expect feet(tab, 0) != waiting
  tab.click("Best arch")
  wait(2s)
  expect feet(tab, 0) == waiting and tab.is_enabled("Send the climbers")
  tab.reload()
  expect drawn_word(tab) == "CDABE"
}

test "a best arch that was written by hand is read as a latest arch is" {
  tab = open_journal(`{"scores":[[1,{"margin":9,"stars":1,"arch":"AAaZ?b"}]]}`)
  tab.click("Best arch")
  expect (drawn_word(tab), pile(tab)) == ("Ab", "CDE") and tab.is_disabled("Best arch")
}

test "a wedge that's in hand as the crossing ends doesn't change the arch that's kept" {
  tab = open_tab("/")
  tab.set_frame_rate(4)
  lay(tab, "CDABE")
  tab.click("Send the climbers")
  tab.press_in("Move wedge C", "space")
  tab.press("right")
  wait(15s)
  tab.press("space")
  expect drawn_word(tab) == "DCABE" and best_arch(tab) == "CDABE"
}

test "Best arch brings back the leader too, in one change, and earns its score again" {
  tab = open_journal(
    `{"at":2,"arches":[[2,"FB"]],"scores":[[2,{"margin":6,"stars":1,"arch":"FDACEB","leader":1}]]}`
  )
  tab.click("Best arch")
  expect (drawn_word(tab), weights(tab)) == ("FDACEB", "90, 80 and 70")
  expect send(tab) == stands(6, next_star: 22) and tab.is_disabled("Best arch")
  tab.click("Undo")
  expect (drawn_word(tab), weights(tab)) == ("FB", "70, 90 and 80") and tab.is_disabled("Undo")
}

test "an older journal's best arch is crossed in the first order, whoever was leading" {
  tab = open_journal(
    `{"at":2,"arches":[[2,"BCEFAD"]],"leaders":[[2,1]],"scores":[[2,{"margin":7,"stars":1,"arch":"BCEFAD"}]]}`
  )
  expect send(tab) == collapses
  tab.click("Best arch")
  expect weights(tab) == "70, 90 and 80" and send(tab) == stands(7, next_star: 22)
}
