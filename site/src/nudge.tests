// When a nudge starts again and when it ends, whatever this tab or another does.
import test_tabs { becomes_true, css, open_tab }
import ./helpers {
  ask_for_nudge, drawn_word, follow_nudge, lead_from_another_tab, nudge_answer, nudge_marks,
  nudge_says, on_route, open_at, open_journal, ready_to_do_it, saved, score_from_another_tab, send,
  travel, weights,
}
import ./journal { Score }

with test_tabs

// What `ready_to_do_it` leaves it saying.
const advised = "Move B between E and A"

test "when another tab earns stars with the arch, the nudge aims at one more" {
  tab = open_at(2, "FECADB")
  expect ask_for_nudge(tab) == "This arch will do. Send the climbers."
  other = open_tab("/")
  send(other)
  expect saved(tab).scores[2] == Score { margin: 36, stars: 2, arch: "FECADB" }
  expect nudge_answer(tab) == "2 changes from another star"
  expect follow_nudge(tab).1 == "FBECAD" and tab.is_disabled("Send the climbers")
  expect follow_nudge(tab).1 == "FBCADE" and drawn_word(other) == "FBCADE"
}

test "a nudge starts again if the stars change and change back, but not if only the margin does" {
  tab = ready_to_do_it()
  one_star = Score { margin: 20, stars: 1 }
  score_from_another_tab(tab, 2, one_star)
  score_from_another_tab(tab, 2, none)
  expect nudge_answer(tab) == "1 change from a crossing"
  score_from_another_tab(tab, 2, one_star)
  expect nudge_answer(tab) == "1 change from another star"
  tab.click("Show me")
  score_from_another_tab(tab, 2, Score { ..one_star, margin: 21 })
  expect nudge_answer(tab) == advised
}

type Ending = close | escape | send | leave | reload | three_stars

test "a nudge that has ended stays off, and the next starts from its count" {
  set_time_limit(120s)
  tab = ready_to_do_it()
  match each(Ending.all) {
    :close => tab.click("Close the nudge")
    :escape => tab.press("escape")
    :send => {
      send(tab)
      tab.click("Back to the arch")
    }
    :leave => for number in [3, 2] { travel(tab, number) }
    :reload => tab.reload()
    :three_stars => {
      score_from_another_tab(tab, 2, Score { margin: 20, stars: 3 })
      score_from_another_tab(tab, 2, none)
    }
  }

  expect nudge_answer(tab) == "" and nudge_marks(tab) == 0 and saved(tab).arches[2] == "FEADCB"
  expect ask_for_nudge(tab) == "1 change from a crossing"
}

test "a search that's left behind says nothing at the next crevasse" {
  tab = open_at(3, "")
  tab.press("n")
  travel(tab, 2)
  expect nudge_answer(tab) == ""
  expect ask_for_nudge(tab) == "6 changes from a crossing"
  travel(tab, 3)
  expect ask_for_nudge(tab) == "7 changes from a crossing"
}

test "closing the help, or picking the same crevasse from the route, leaves a nudge as it is" {
  tab = ready_to_do_it()
  tab.click("How to play")
  for key in ["n", "escape"] { tab.press(key) }
  travel(tab, 2)
  expect nudge_answer(tab) == advised
}

test "Nudge is disabled while the climbers are walking or falling, even with a wedge in hand" {
  tab = open_at(2, "FEADCB")
  tab.set_frame_rate(4)
  tab.click("Send the climbers")
  tab.press_in("Move wedge F", "space")
  tab.press("right")
  expect tab.is_disabled("Nudge")
  tab.press("escape")
  expect becomes_true(30s, () => tab.count(css(".hinge")) == 4)
  tab.press("n")
  expect tab.is_disabled("Nudge") and nudge_says(tab) == "" and tab.count(css(".hinge")) == 4
  expect becomes_true(30s, () => tab.is_visible("Back to the arch")) and tab.is_enabled("Nudge")
}

test "a nudge says nothing of the laid arch while a wedge in hand shows another" {
  tab = ready_to_do_it()
  tab.press_in("Move wedge F", "space")
  for key in ["right", "n"] { tab.press(key) }
  expect nudge_answer(tab) == "Waiting for you to put the wedge down…" and nudge_marks(tab) == 0

  // This Escape only puts the wedge back.
  tab.press("escape")
  expect nudge_says(tab) == advised and saved(tab).arches[2] == "FEADCB"
}

test "a nudge can be followed when nothing can be saved" {
  tab = open_at(3, "FeCa")
  tab.set_storage_full(true)
  _ = ask_for_nudge(tab)
  for word in ["FeCaB", "FeCaBD"] { expect follow_nudge(tab).1 == word }
}

// BCEFAD stands behind the first climber, and falls behind the second.
test "a nudge starts again when the leader changes, and mends the arch for that leader" {
  tab = open_at(2, "BCEFAD")
  expect ask_for_nudge(tab) == "This arch will do. Send the climbers."
  lead_from_another_tab(tab, 2, 1)
  expect nudge_answer(tab) == "1 change from a crossing"
  _ = follow_nudge(tab)
  expect weights(tab) == "90, 80 and 70" and send(tab).starts_with("At its tightest")
}

test "if no arch will do behind this leader, a nudge says to swap, and goes on after that" {
  set_time_limit(120s)
  needs_swap = "No arch will do until you swap the leader."
  tab = open_journal(`{"at":6239,"arches":[[6239,"FgCAHE"]],"leaders":[[6239,1]]}`)
  expect send(tab).ends_with("Another star takes 31 mm.")
  expect ask_for_nudge(tab) == needs_swap and nudge_marks(tab) == 0
  expect tab.attribute("Nudge", "aria-disabled") == "true"

  // It takes no new search to know that of another arch.
  for control in ["Flip F", "Undo"] {
    tab.click(control)
    tab.press("n")
    expect nudge_says(tab) == needs_swap
  }

  lead_from_another_tab(tab, 6239, 0)
  expect nudge_answer(tab) == "This arch will do. Send the climbers."
  send(tab)
  expect on_route(tab, 6239) == (3, "38 mm")
}
