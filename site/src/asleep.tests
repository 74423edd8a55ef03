// A tab that slept, and so didn't hear what another tab saved.
import test_tabs { BrowserTab, css, open_tab, wait }
import ./helpers {
  all_stored, block, drawn_word, lay_from_another_tab, lead_from_another_tab, nudge_answer, open_at,
  open_journal, ready_to_do_it, saved, score_from_another_tab, travel, weights,
}
import ./journal { Score, Stars }

with test_tabs

// The arch is CDA, and every tool is enabled.
fn sleeper() -> BrowserTab {
  tab = open_journal(`{"arches":[[1,"CD"]],"scores":[[1,{"margin":110,"stars":3,"arch":"EDCAB"}]]}`)
  for control in ["Add A", "Flip D", "Undo"] { tab.click(control) }
  wait(1s)
  tab
}

// `leaves` is what the control makes of the other tab's arch, which is bADC behind climber 1.
table Control      | leaves: Str {
  add              | "bADCE"
  flip_card        | "bADc"
  flip_block       | "bADc"
  take_out         | "bAD"
  drag_card        | "bACD"
  drag_card_in     | "EbADC"
  drag_card_out    | "bDC"
  move_by_keys     | "bCAD"
  drag_block       | "AbDC"
  undo             | "bADC"
  redo             | "bADC"
  undo_by_keys     | "bADC"
  redo_by_keys     | "bADC"
  clear            | ""
  hint             | "C"
  best             | "EBCDA"
  swap             | "bADC"
  stay             | "bADC"
  leave_and_return | "bADC"
}

fn use(tab: BrowserTab, control: Control) {
  match control {
    :add => tab.click("Add E")
    :flip_card => tab.click("Flip C")
    :flip_block => tab.click(block("C"))
    :take_out => tab.click("Take out C")
    :drag_card => tab.drag("Flip C", "Flip A")
    :drag_card_in => tab.drag("Add E", "Flip C")
    :drag_card_out => tab.drag("Flip A", "Add B")
    :move_by_keys => {
      tab.press_in("Move wedge C", "space")
      for key in ["right", "space"] { tab.press(key) }
    }
    :drag_block => tab.drag(block("A"), block("C"))
    :undo => tab.click("Undo")
    :redo => tab.click("Redo")
    :undo_by_keys => tab.press("ctrl+z")
    :redo_by_keys => tab.press("ctrl+shift+z")
    :clear => tab.click("Clear the arch")
    :hint => tab.click("Hint")
    :best => tab.click("Best arch")
    :swap => tab.click("Swap leader")
    :stay => travel(tab, 1)
    :leave_and_return => for number in [2, 1] { travel(tab, number) }
  }
}

test "each control of a tab that slept acts on the other tab's arch, and Undo brings that back" {
  set_time_limit(120s)
  control = each(Control.all)
  tab = sleeper()
  lay_from_another_tab(tab, 1, "bADC", is_heard: false)
  lay_from_another_tab(tab, 2, "FB", is_heard: false)
  lead_from_another_tab(tab, 1, 1, is_heard: false)
  score_from_another_tab(tab, 1, Score { margin: 132, stars: 3, arch: "EBCDA" }, is_heard: false)
  others = saved(tab)
  use(tab, control)
  expect drawn_word(tab) == control.leaves and saved(tab).arches[1] == control.leaves
  expect weights(tab) == match control {
    :best => "70, 90 and 80"
    :swap => "80, 70 and 90"
    else => "90, 80 and 70"
  }

  expect tab.is_disabled("Redo")
  tab.press("ctrl+z")
  expect saved(tab) == others and tab.is_disabled("Undo")
}

test "a hint in a tab that slept goes by the other tab's arch, and says if it takes that apart" {
  (word, hinted, is_told) =
    each(("C", "CD", false), ("CDABE", "CDABE", false), ("CDEAB", "CDA", true))
  tab = sleeper()
  lay_from_another_tab(tab, 1, word, is_heard: false)
  tab.click("Hint")
  expect drawn_word(tab) == hinted
  expect tab.is_visible("The guide’s arch goes another way. Undo brings yours back.") == is_told
}

test "Redo in a tab that slept doesn't erase another's arch" {
  tab = open_tab("/")
  tab.click("Flip D")
  tab.click("Undo")
  lay_from_another_tab(tab, 1, "EBADC", is_heard: false)
  tab.click("Redo")
  tab.reload()
  expect drawn_word(tab) == "EBADC"
}

// EBCDA has 132 mm to spare, and the other tab saves its crossing while this one's is under way.
test "a tab that slept keeps the arch that it crossed, but only if that beats the other tab's" {
  set_time_limit(120s)
  (margin, word, kept) =
    each((110, "EDCAB", "EBCDA"), (132, "ECBDA", "ECBDA"), (135, "CDABE", "CDABE"))
  tab = open_at(1, "EBCDA")
  tab.click("Send the climbers")
  lay_from_another_tab(tab, 1, "AB", is_heard: false)
  score_from_another_tab(tab, 1, Score { margin, stars: 3, arch: Text(word) }, is_heard: false)
  others = saved(tab)
  tab.click("Skip to the end")
  expect saved(tab).scores[1] == Score { margin: max(margin, 132), stars: 3, arch: Text(kept) }
  expect drawn_word(tab) == "AB" and saved(tab).arches == others.arches
}

test "Undo in a tab that slept doesn't erase another's swap" {
  tab = sleeper()
  lead_from_another_tab(tab, 1, 2, is_heard: false)
  tab.click("Undo")
  expect (drawn_word(tab), weights(tab)) == ("CDA", "80, 70 and 90")
}

test "a tab that slept through a swap scores its crossing with the leader who made it" {
  tab = open_journal(`{"at":2,"arches":[[2,"FDACEB"]],"leaders":[[2,1]]}`)
  tab.click("Send the climbers")
  lead_from_another_tab(tab, 2, 2, is_heard: false)
  tab.click("Skip to the end")
  expect saved(tab).scores[2] == Score { margin: 6, stars: 1, arch: "FDACEB", leader: 1 }
  expect weights(tab) == "80, 70 and 90" and tab.is_visible("Send the climbers")
}

test "a tab that was asleep while another built doesn't erase that arch" {
  tab = open_tab("/")
  tab.click("Flip D")
  lay_from_another_tab(tab, 1, "EBADC", is_heard: false)
  (control, word) = each(("Flip C", "EBADc"), ("Undo", "EBADC"))
  tab.click(control)
  tab.reload()
  expect drawn_word(tab) == word
}

test "in a tab that slept through a change of the arch, each step of a nudge only starts on the new arch" {
  tab = open_at(2, "FEADCB")
  presses = each(0..3)
  for _ in 0..presses {
    tab.press("n")
    wait(50ms)
  }

  lay_from_another_tab(tab, 2, "FBCA", is_heard: false)
  before = all_stored(tab)
  tab.click(["Nudge", "Show me", "Do it"][presses])
  expect drawn_word(tab) == "FBCA" and all_stored(tab) == before
  expect nudge_answer(tab) == "2 changes from a crossing" and tab.is_disabled("Undo")
  expect tab.texts(css(".nudged text")) == ["D"]
}

test "in a tab that slept through a change of the stars, Do it changes nothing" {
  (stars, said) = each((1, "1 change from another star"), (3, ""))
  tab = ready_to_do_it()
  score_from_another_tab(tab, 2, Score { margin: 20, stars: Stars(stars) }, is_heard: false)
  before = all_stored(tab)
  tab.click("Do it")
  expect (drawn_word(tab), nudge_answer(tab)) == ("FEADCB", said)
  expect all_stored(tab) == before
}

test "in a tab that slept through a change of the leader, Do it changes nothing" {
  tab = ready_to_do_it()
  lead_from_another_tab(tab, 2, 1, is_heard: false)
  before = all_stored(tab)
  tab.click("Do it")
  expect (drawn_word(tab), weights(tab)) == ("FEADCB", "90, 80 and 70")
  expect nudge_answer(tab).ends_with("from a crossing") and all_stored(tab) == before
}
