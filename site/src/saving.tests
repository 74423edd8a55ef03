// What's saved: after a reload, in full storage, by hand, and through a killed browser.
import json
import random
import test_tabs { BrowserTab, css, open_tab }
import ./helpers {
  Stored, all_stored, cross, drawn_word, lay, on_route, open_journal, pile, stars, travel, weights,
}
import ./journal { Journal, Score }

with test_tabs

test "each crevasse keeps its own arch, even after a reload" {
  tab = open_tab("/")
  lay(tab, "")
  travel(tab, 3)
  lay(tab, "FeC")
  tab.reload()
  expect tab.texts(css("header h2")) == ["3 Wrong Way Up"] and drawn_word(tab) == "FeC"
  travel(tab, 1)
  expect (drawn_word(tab), pile(tab)) == ("", "ABCDE")
}

test "play goes on while nothing can be saved, and is saved once there's room" {
  tab = open_tab("/")
  tab.set_storage_full(true)
  tab.click("Add B")
  tab.click("Flip D")
  tab.click("Undo")
  travel(tab, 2)
  travel(tab, 1)
  expect drawn_word(tab) == "CDAB"
  tab.set_storage_full(false)
  tab.click("Add E")
  tab.reload()
  expect drawn_word(tab) == "CDABE"
}

test "a failed save has one notice, which isn't repeated once it's dismissed" {
  tab = open_tab("/")
  tab.set_storage_full(true)
  tab.click("Add B")
  expect tab.texts(css(".notices")) == ["Your changes couldn't be saved on this device. Dismiss"]
  for control in ["Dismiss", "Add E", "Swap leader"] { tab.click(control) }
  expect not tab.is_visible("Dismiss") and drawn_word(tab) == "CDABE"
}

test "a journal that's been tampered with can't use a wedge twice" {
  tab = open_tab("/")
  tab.store(:local, "journal", `{"at":-4,"arches":[[1,"AAaZb"]]}`)
  tab.reload()
  expect (drawn_word(tab), pile(tab)) == ("Ab", "CDE")
}

test "a journal that can't be read opens as a new game, unannounced, which is saved as usual" {
  // There's no climber 3.
  tab = open_journal(`{"at":2,"arches":[[2,"FB"]],"leaders":[[2,3]]}`)
  expect tab.texts(css("header h2")) == ["1 The Doorstep"] and drawn_word(tab) == "CDA"
  expect on_route(tab, 1) == (0, "") and on_route(tab, 2) == (0, "")
  expect tab.texts(css(".notices")).join("") == ""
  tab.click("Add B")
  tab.reload()
  expect drawn_word(tab) == "CDAB"
}

type Scores = List<(Int, Score)> where it.size <= 3

test "any journal that can be read opens at a crevasse, with its scores on the route" (
  at: Int,
  word: Text,
  scores: Scores,
) {
  set_time_limit(120s)
  written = Journal {
    at,
    arches: Map.of([at], key => (key, word)),
    scores: Map.of(scores, it => it),
  }

  tab = open_journal(json.encode(written))
  expect tab.texts(css("header .count")) == ["{max(at, 1)}"] and tab.count(css(".far-range")) == 1
  tab.click("Route")
  expect stars(tab, ".route")
    == written.scores.keys().filter(key => key >= 1).sum(key => Int(written.scores[key].stars))
}

// test/killed.mjs kills a real browser, and the rest of these tests stand in for that: local
// storage goes back to an earlier state, and then `:unsent` gets its latest texts back.

// Opens another browser, which has what this one had written to disk. `meanwhile` is what the
// player does in the moment before the rest comes back.
fn kill_and_open(
  tab: BrowserTab,
  on_disk: [Stored],
  browser: Str,
  meanwhile: fn(BrowserTab),
) -> BrowserTab {
  latest = all_stored(tab).filter(it => it.area == :unsent)
  tab.close()
  opened = open_tab("/", browser: browser)
  for it in on_disk { opened.store(it.area, it.key, it.text) }
  opened.reload()
  meanwhile(opened)
  for it in latest { opened.store(it.area, it.key, it.text) }
  opened
}

// All that the page shows of a crevasse: its score, its latest arch and leader, and its best ones.
fn kept_at(tab: BrowserTab, number: Int) -> Text {
  travel(tab, number)
  latest = "{on_route(tab, number)} {drawn_word(tab)} {weights(tab)}"
  if tab.is_disabled("Best arch") { return latest }
  tab.click("Best arch")
  best = "{drawn_word(tab)} {weights(tab)}"
  tab.click("Undo")
  "{latest}, best {best}"
}

// These land at the first two crevasses, and most of them stand.
const ways: [[Str]] = [
  ["EDCAB", "CDEBA", "EBCDA", "CDABE"],
  ["FEADCB", "FDACEB", "BEFADC", "FBCADE"],
]

const from_before = `{"at":2,"arches":[[2,"FB"]],"leaders":[[2,2]],`
  + `"scores":[[2,{"margin":46,"stars":3,"arch":"FBCADE","leader":2}]]}`

test "however much of local storage a killed browser loses, the player loses nothing" {
  set_time_limit(120s)
  (seed, journal) = each((1, "\{}"), (2, from_before), (3, from_before))
  var rng = random.new(seed), tab = open_journal(journal)
  for life in 1..=3 {
    var states = [all_stored(tab)].list()
    for _ in 0..3 {
      number = 1 + rng.below(2)
      travel(tab, number)
      match rng.below(4) {
        0 => tab.click("Swap leader")
        1 => lay(tab, ["", "bA"][rng.below(2)])
        else => cross(tab, ways[number - 1][rng.below(4)])
      }

      states.push(all_stored(tab))
    }

    before = [1, 2].map(number => kept_at(tab, number))
    tab = kill_and_open(tab, states[rng.below(states.size)], "life {life}", _ => {})
    expect [1, 2].map(number => kept_at(tab, number)) == before
    tab.reload()
    expect [1, 2].map(number => kept_at(tab, number)) == before
  }
}

// EBCDA has 132 mm to spare behind the yellow jacket, and 135 mm behind the red one.
test "a crossing that's made before the scores come back replaces a best arch only if it's better" {
  set_time_limit(120s)
  (word, swaps, kept) = each(
    ("EDCAB", 0, ("132 mm", "EBCDA", "70, 90 and 80")),
    ("CDABE", 0, ("135 mm", "CDABE", "70, 90 and 80")),
    ("EBCDA", 1, ("135 mm", "EBCDA", "90, 80 and 70")),
  )

  killed = open_journal(from_before)
  on_disk = all_stored(killed)
  travel(killed, 1)
  cross(killed, "EBCDA")
  tab = kill_and_open(killed, on_disk, "opened again", early => {
    travel(early, 1)
    for _ in 0..swaps { early.click("Swap leader") }
    cross(early, word)
  })

  tab.click("Clear the arch")
  tab.reload()
  tab.click("Best arch")
  expect (on_route(tab, 1).1, drawn_word(tab), weights(tab)) == kept
  expect on_route(tab, 2) == (3, "46 mm")
}

test "a journal from before there was a copy opens whole, and a better crossing replaces its best" {
  tab = open_journal(from_before)
  expect (drawn_word(tab), weights(tab), on_route(tab, 2)) == ("FB", "80, 70 and 90", (3, "46 mm"))
  tab.click("Swap leader")
  cross(tab, "FBCADE")
  for _ in 0..2 {
    tab.reload()
    expect on_route(tab, 2) == (3, "54 mm")
  }

  for control in ["Clear the arch", "Swap leader", "Best arch"] { tab.click(control) }
  expect (drawn_word(tab), weights(tab)) == ("FBCADE", "70, 90 and 80")
}
