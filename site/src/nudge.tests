// What a nudge says and does, whatever this tab or another does meanwhile.
import test_tabs { BrowserTab, css, open_tab, wait }
import ./helpers {
  all_stored, ask_for_nudge, drawn_word, follow_nudge, lead_from_another_tab, nudge_answer,
  nudge_marks, nudge_says, on_route, on_the_rope, open_at, open_journal, ready_to_do_it, saved,
  score_from_another_tab, send, stands, stars, travel, weights, will_do,
}
import ./charted
import ./journal { Score }
import ./spot

with test_tabs

// What `ready_to_do_it` leaves it saying.
const advised = "Move B between E and A"

// The letters that are marked in the arch's row, in the pile and in the picture.
fn marks(tab: BrowserTab) -> List<Text> {
  [".arch-row .nudged text", ".pile-row .nudged text", ".block:has(.arrowhead)"].map(
    it => tab.texts(css(it)).join("")
  )
}

fn outline(tab: BrowserTab) -> List<Text> {
  List.filled_by(
    tab.count(css(".proposal polygon")),
    i => tab.attribute(css(".proposal polygon:nth-child({i + 1})"), "points") else "",
  )
}

fn outline_of(number: Int, word: Str) -> List<Text> {
  it = charted.crevasses[number - 1]
  built = it.build(it.layout_of(word))
  List.filled_by(word.size, i => spot.points(spot.corners(built, i)))
}

// Its three steps, and where they lead

test "after a collapse, a nudge calls the climbers back and mends the arch in three steps" {
  tab = open_at(2, "FEADCB")
  send(tab)
  expect tab.is_visible("It hinged open")
  before = all_stored(tab)
  expect ask_for_nudge(tab) == "1 change from a crossing" and tab.is_visible("Send the climbers")
  expect marks(tab) == ["B", "", "B"] and outline(tab) == []
  tab.click("Show me")
  expect marks(tab) == ["B", "", "B"] and outline(tab) == outline_of(2, "FEBADC")
  expect tab.attribute(css(".new-place"), "points") == outline(tab)[2]
  expect nudge_says(tab) == "Move B between E and A" and drawn_word(tab) == "FEADCB"
  expect all_stored(tab) == before and tab.is_disabled("Undo")
  tab.click("Do it")
  expect (drawn_word(tab), saved(tab).arches[2], nudge_says(tab)) == ("FEBADC", "FEBADC", will_do)
  expect marks(tab) == ["", "", ""] and outline(tab) == []
  send(tab)
  expect on_route(tab, 2) == (3, "46 mm") and tab.is_disabled("Nudge")
  tab.press("n")
  expect nudge_answer(tab) == "" and tab.is_visible("All three across")
}

test "once there's a star a nudge aims at another, and Do it is a change like any other" {
  tab = open_at(2, "BECDAF")
  expect ask_for_nudge(tab) == will_do
  tab.press("n")
  expect nudge_says(tab) == will_do and tab.attribute("Nudge", "aria-disabled") == "true"
  send(tab)
  expect on_route(tab, 2) == (1, "20 mm")
  expect ask_for_nudge(tab) == "1 change from another star"
  expect follow_nudge(tab) == ("Move C to the end", "BEDAFC")
  tab.click("Undo")
  expect drawn_word(tab) == "BECDAF"
  tab.click("Redo")
  expect drawn_word(tab) == "BEDAFC" and on_route(tab, 2) == (1, "20 mm")
  send(tab)
  expect on_route(tab, 2) == (2, "28 mm")
}

test "at an uncharted crevasse, the changes come in the order of their letters" {
  tab = open_journal(`{"at":10,"arches":[[10,"cAGEBdH"]],"scores":[]}`)
  expect ask_for_nudge(tab) == "3 changes from a crossing"
  expect follow_nudge(tab) == ("Take out A", "cGEBdH")
  expect follow_nudge(tab) == ("Move C between G and E", "GcEBdH")
  expect follow_nudge(tab) == ("Flip D", "GcEBDH")
  send(tab)
  expect on_route(tab, 10).1 == "24 mm"
}

test "of two arches that are as near and as good, a nudge leads to the first as a word" {
  tab = open_at(3, "FeCa")
  expect ask_for_nudge(tab) == "2 changes from a crossing"
  expect follow_nudge(tab) == ("Add B at the end", "FeCaB")
  expect follow_nudge(tab) == ("Add D at the end", "FeCaBD")
}

test "from no arch at all, the count goes down by one each time, with no waiting" {
  set_time_limit(120s)
  tab = open_at(8, "")
  _ = ask_for_nudge(tab)
  expect marks(tab) == ["", "A", ""]
  for left in reverse 1..=10 {
    expect nudge_says(tab) == "{left.with_noun("change", "changes")} from a crossing"
    _ = follow_nudge(tab)
  }

  expect (drawn_word(tab), nudge_says(tab)) == ("IfDABEHCG", will_do)
  send(tab)
  expect on_route(tab, 8) == (3, "54 mm")
}

test "while it looks it says so, and its answer is for the arch that's laid by then" {
  tab = open_at(2, "FEADCB")
  tab.press("n")
  expect nudge_says(tab) == "Looking for the nearest arch…"
  wait(5ms)
  tab.press("n")
  tab.click("Flip F")
  for _ in 0..9 {
    expect nudge_says(tab) == "Looking for the nearest arch…"
    expect marks(tab) == ["", "", ""]
    wait(1ms)
  }

  expect nudge_answer(tab) == "2 changes from a crossing"
}

test "a change by hand that isn't the one advised can make an arch that will do" {
  tab = open_at(2, "BEDACF")
  expect ask_for_nudge(tab) == "1 change from a crossing"
  tab.click("Show me")
  expect nudge_says(tab) == "Move C to the end"
  tab.drag("Flip C", "Flip D")
  expect (drawn_word(tab), nudge_answer(tab)) == ("BECDAF", will_do)
  expect send(tab) == stands(20, next_star: 22)
}

test "behind the red jacket the hints earn two stars, and a nudge leads on to the third" {
  tab = open_at(2, "")
  tab.click("Swap leader")
  while tab.is_enabled("Hint") { tab.click("Hint") }
  expect drawn_word(tab) == "FBCADE"
  expect send(tab) == stands(37, next_star: 44) and stars(tab, ".verdict") == 2
  expect ask_for_nudge(tab) == "2 changes from another star"
  expect follow_nudge(tab).0 == "Move C between D and E"
  expect follow_nudge(tab) == ("Move E between B and A", "FBEADC")
  expect send(tab) == stands(44) and stars(tab, ".verdict") == 3
  expect on_the_rope(tab)[0].0 == "red"
}

// When it starts again, and when it ends

test "a nudge starts again at each change to the arch, and a reload ends it" {
  tab = open_at(2, "FEADCB")
  _ = ask_for_nudge(tab)
  tab.click("Show me")
  tab.click("Flip F")
  expect outline(tab) == []
  expect nudge_answer(tab) == "2 changes from a crossing" and tab.is_visible("Show me")
  expect marks(tab) == ["B", "", "B"] and outline(tab) == []
  tab.click("Undo")
  expect nudge_answer(tab) == "1 change from a crossing" and tab.is_visible("Show me")
  tab.click("Hint")
  expect (drawn_word(tab), nudge_answer(tab)) == ("FB", "4 changes from a crossing")
  expect marks(tab) == ["", "A", ""]
  tab.reload()
  expect (drawn_word(tab), nudge_answer(tab)) == ("FB", "") and tab.is_enabled("Nudge")
}

test "when another tab earns stars with the arch, the nudge aims at one more" {
  tab = open_at(2, "FECADB")
  expect ask_for_nudge(tab) == will_do
  other = open_tab("/")
  send(other)
  expect saved(tab).scores[2] == Score { margin: 36, stars: 2, arch: "FECADB" }
  expect nudge_answer(tab) == "2 changes from another star"
  expect follow_nudge(tab).1 == "FBECAD" and tab.is_disabled("Send the climbers")
  expect follow_nudge(tab).1 == "FBCADE" and drawn_word(other) == "FBCADE"
}

test "a nudge starts again if the stars change and change back, but not if only the margin does" {
  tab = ready_to_do_it()
  one_star = Score { margin: 20, stars: 1 }
  score_from_another_tab(tab, 2, one_star)
  score_from_another_tab(tab, 2, none)
  expect nudge_answer(tab) == "1 change from a crossing"
  score_from_another_tab(tab, 2, one_star)
  expect nudge_answer(tab) == "1 change from another star"
  tab.click("Show me")
  score_from_another_tab(tab, 2, Score { ..one_star, margin: 21 })
  expect nudge_answer(tab) == advised
}

type Ending = close | escape | send | leave | reload | three_stars

test "a nudge that has ended stays off, and the next starts from its count" {
  set_time_limit(120s)
  tab = ready_to_do_it()
  match each(Ending.all) {
    :close => tab.click("Close the nudge")
    :escape => tab.press("escape")
    :send => {
      send(tab)
      tab.click("Back to the arch")
    }
    :leave => for number in [3, 2] { travel(tab, number) }
    :reload => tab.reload()
    :three_stars => {
      score_from_another_tab(tab, 2, Score { margin: 20, stars: 3 })
      score_from_another_tab(tab, 2, none)
    }
  }

  expect nudge_answer(tab) == "" and nudge_marks(tab) == 0 and saved(tab).arches[2] == "FEADCB"
  expect ask_for_nudge(tab) == "1 change from a crossing"
}

test "a search that's left behind says nothing at the next crevasse" {
  tab = open_at(3, "")
  tab.press("n")
  travel(tab, 2)
  expect nudge_answer(tab) == ""
  expect ask_for_nudge(tab) == "6 changes from a crossing"
  travel(tab, 3)
  expect ask_for_nudge(tab) == "7 changes from a crossing"
}

test "closing the help, or picking the same crevasse from the route, leaves a nudge as it is" {
  tab = ready_to_do_it()
  tab.click("How to play")
  for key in ["n", "escape"] { tab.press(key) }
  travel(tab, 2)
  expect nudge_answer(tab) == advised
}

test "a nudge says nothing of the laid arch while a wedge in hand shows another" {
  tab = ready_to_do_it()
  tab.press_in("Move wedge F", "space")
  for key in ["right", "n"] { tab.press(key) }
  expect nudge_answer(tab) == "Waiting for you to put the wedge down…" and nudge_marks(tab) == 0

  // This Escape only puts the wedge back.
  tab.press("escape")
  expect nudge_says(tab) == advised and saved(tab).arches[2] == "FEADCB"
}

test "a nudge can be followed when nothing can be saved" {
  tab = open_at(3, "FeCa")
  tab.set_storage_full(true)
  _ = ask_for_nudge(tab)
  for word in ["FeCaB", "FeCaBD"] { expect follow_nudge(tab).1 == word }
}

// BCEFAD stands behind the first climber, and falls behind the second.
test "a nudge starts again when the leader changes, and mends the arch for that leader" {
  tab = open_at(2, "BCEFAD")
  expect ask_for_nudge(tab) == will_do
  lead_from_another_tab(tab, 2, 1)
  expect nudge_answer(tab) == "1 change from a crossing"
  _ = follow_nudge(tab)
  expect weights(tab) == "90, 80 and 70" and send(tab).starts_with("At its tightest")
}

test "if no arch will do behind this leader, a nudge says to swap, and goes on after that" {
  set_time_limit(120s)
  needs_swap = "No arch will do until you swap the leader."
  tab = open_journal(`{"at":6239,"arches":[[6239,"FgCAHE"]],"leaders":[[6239,1]]}`)
  expect send(tab).ends_with("Another star takes 31 mm.")
  expect ask_for_nudge(tab) == needs_swap and nudge_marks(tab) == 0
  expect tab.attribute("Nudge", "aria-disabled") == "true"

  // It takes no new search to know that of another arch.
  for control in ["Flip F", "Undo"] {
    tab.click(control)
    tab.press("n")
    expect nudge_says(tab) == needs_swap
  }

  lead_from_another_tab(tab, 6239, 0)
  expect nudge_answer(tab) == will_do
  send(tab)
  expect on_route(tab, 6239) == (3, "38 mm")
}
