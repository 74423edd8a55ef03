// Undo and Redo. Each other control's tests check that Undo reverses it.
import test_tabs { open_tab }
import ./helpers { drawn_word, lay, open_at, travel, weights }

with test_tabs

test "Undo and Redo go through each change, and what they leave is saved" {
  tab = open_tab("/")
  expect tab.is_disabled("Undo")
  tab.click("Flip D")
  tab.click("Clear the arch")
  expect drawn_word(tab) == "" and tab.is_disabled("Clear the arch")
  tab.click("Undo")
  expect drawn_word(tab) == "CdA"
  tab.press("ctrl+z")
  expect drawn_word(tab) == "CDA"
  tab.click("Redo")
  tab.reload()
  expect drawn_word(tab) == "CdA"
}

test "Undo can't bring an arch from another crevasse" {
  tab = open_tab("/")
  tab.click("Add B")
  travel(tab, 4)
  tab.press("ctrl+z")
  expect drawn_word(tab) == "" and tab.is_disabled("Undo")
}

test "Undo still brings an arch back after the same crevasse is picked from the route" {
  tab = open_tab("/")
  lay(tab, "EBADC")
  tab.click("Hint")
  travel(tab, 1)
  tab.press("ctrl+z")
  expect drawn_word(tab) == "EBADC"
}

test "Undo goes back to the arrival after a thousand changes, and Redo goes all the way forward" {
  set_time_limit(10m)
  tab = open_at(2, "FDACEB")
  tab.click("Clear the arch")
  for _ in 0..1000 { tab.press("l") }
  for (button, key, word, listed) in [
    ("Undo", "ctrl+z", "FDACEB", "70, 90 and 80"),
    ("Redo", "ctrl+shift+z", "", "90, 80 and 70"),
  ] {
    for _ in 0..1000 { tab.press(key) }
    expect tab.is_enabled(button)
    tab.click(button)
    expect (drawn_word(tab), weights(tab)) == (word, listed) and tab.is_disabled(button)
  }
}
