// Choosing who leads.
import test_tabs { BrowserTab, css, open_tab, wait }
import ./helpers {
  collapses, feet, on_route, on_the_rope, open_at, open_journal, saved, send, stands, stars, travel,
  weights,
}

with test_tabs

test "the saved leader is first in the heading and the picture, and the stars take the same" {
  tab = open_journal(`{"at":2,"arches":[[2,"FBCADE"]],"leaders":[[2,1]]}`)
  expect weights(tab) == "90, 80 and 70"
  expect on_the_rope(tab) == [("red", 18.5), ("green", 16.0), ("yellow", 13.5)]
  expect send(tab) == stands(37, next_star: 44) and on_route(tab, 2) == (2, "37 mm")
}

fn swap(tab: BrowserTab) { tab.click("Swap leader") }

test "a swap sends the leader to the back, in their own clothes and pack, and three undo it" {
  tab = open_at(2, "")
  [yellow, red, green] = [("yellow", 13.5), ("red", 18.5), ("green", 16.0)]
  places = [0, 1, 2].map(climber => feet(tab, climber))
  for (listed, drawn) in [
    ("70, 90 and 80", [yellow, red, green]),
    ("90, 80 and 70", [red, green, yellow]),
    ("80, 70 and 90", [green, yellow, red]),
    ("70, 90 and 80", [yellow, red, green]),
  ] {
    expect tab.texts(css("header [role=status]"))
      == ["Climbers of {listed} kg, 1.5 m apart, on 30 cm of snow"]
    expect on_the_rope(tab) == drawn and [0, 1, 2].all(climber => places.has(feet(tab, climber)))
    swap(tab)
    expect tab.is_focused("Swap leader")
  }
}

test "an arch that falls can stand behind another leader, and the route keeps that score" {
  tab = open_at(2, "FDACEB")
  expect send(tab) == collapses
  swap(tab)
  expect send(tab) == stands(6, next_star: 22) and stars(tab, ".verdict") == 1
  swap(tab)
  expect send(tab) == collapses and on_route(tab, 2) == (1, "6 mm")

  // The arch is laid already, but not behind the leader who earned its score.
  tab.reload()
  tab.click("Best arch")
  expect weights(tab) == "90, 80 and 70" and send(tab) == stands(6, next_star: 22)
}

test "a crevasse has one score and the same stars, whoever leads" {
  tab = open_at(2, "FBCADE")
  swap(tab)
  expect send(tab) == stands(37, next_star: 44) and on_route(tab, 2) == (2, "37 mm")
  for margin in [46, 54] {
    swap(tab)
    expect send(tab) == stands(margin) and on_route(tab, 2) == (3, "{margin} mm")
  }
}

test "the party with heavy packs crosses with its heaviest in front" {
  tab = open_at(7, "FBAhGCI")
  expect send(tab) == collapses
  swap(tab)
  expect weights(tab) == "150, 120 and 100" and send(tab) == stands(16, next_star: 23)
  expect on_route(tab, 7) == (1, "16 mm")
}

test "a swap calls the climbers back with nothing scored, and Undo reverses it" {
  tab = open_at(2, "BCEFAD")
  tab.set_frame_rate(10)
  in_front = feet(tab, 0)
  tab.click("Send the climbers")
  wait(2s)
  expect feet(tab, 0).x > in_front.x + 100.0
  swap(tab)
  wait(30s)
  expect feet(tab, 1) == in_front and saved(tab).scores.is_empty()
  expect send(tab) == collapses
  tab.click("Undo")
  expect weights(tab) == "70, 90 and 80" and send(tab) == stands(7, next_star: 22)
  tab.click("Redo")
  expect weights(tab) == "90, 80 and 70" and tab.is_enabled("Send the climbers")
}

test "each crevasse keeps its own leader, through Clear and a reload, and its tabs share that" {
  tab = open_at(2, "FB")
  swap(tab)
  tab.click("Clear the arch")
  expect weights(tab) == "90, 80 and 70"
  tab.reload()
  other = open_tab("/")
  expect [tab, other].map(weights) == ["90, 80 and 70", "90, 80 and 70"]
  travel(tab, 3)
  expect weights(tab) == "70, 90 and 80"
  travel(tab, 2)
  expect weights(tab) == "90, 80 and 70"

  // Each goes on from the other's swap, which its own Undo can't erase.
  swap(tab)
  swap(other)
  expect [tab, other].map(weights) == ["70, 90 and 80", "70, 90 and 80"] and tab.is_disabled("Undo")
}

test "an older journal opens in the first order, and can be swapped past the map" {
  tab = open_journal(`{"at":9,"arches":[[9,"BHFDAG"]],"scores":[]}`)
  expect weights(tab) == "70, 90 and 80" and send(tab) == collapses
  swap(tab)
  expect send(tab) == stands(8, next_star: 15) and on_route(tab, 9) == (1, "8 mm")
}
