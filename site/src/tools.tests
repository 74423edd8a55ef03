import test_tabs { css, open_tab, role }
import ./helpers { dot, drawn_word, lay, lay_from_another_tab, open_at, send, travel, weights }
import ./spot

with test_tabs

test "Undo and Redo go through each change, and what they leave is saved" {
  tab = open_tab("/")
  expect tab.is_disabled("Undo")
  tab.click("Flip D")
  tab.click("Clear the arch")
  expect drawn_word(tab) == "" and tab.is_disabled("Clear the arch")
  tab.click("Undo")
  expect drawn_word(tab) == "CdA"
  tab.press("ctrl+z")
  expect drawn_word(tab) == "CDA"
  tab.click("Redo")
  tab.reload()
  expect drawn_word(tab) == "CdA"
}

test "Undo can't bring an arch from another crevasse" {
  tab = open_tab("/")
  tab.click("Add B")
  travel(tab, 4)
  tab.press("ctrl+z")
  expect drawn_word(tab) == "" and tab.is_disabled("Undo")
}

test "Undo still brings an arch back after the same crevasse is picked from the route" {
  tab = open_tab("/")
  lay(tab, "EBADC")
  tab.click("Hint")
  travel(tab, 1)
  tab.press("ctrl+z")
  expect drawn_word(tab) == "EBADC"
}

test "the keys do what the help says, and nothing while it's open" {
  tab = open_tab("/")
  tab.press("s")
  tab.press("?")
  tab.press("h")
  expect tab.is_visible(role(:dialog, "How to play"))
  tab.press("escape")
  expect drawn_word(tab) == "CDA"
  for _ in 0..2 { tab.press("h") }
  send(tab, by: :keys)
  expect tab.is_visible("All three across")
}

test "the help describes the line as it's drawn, with no corners but those at the joints" {
  tab = open_tab("/")
  lay(tab, "CDABE")
  send(tab)
  tab.type("Replay", "40")
  expect tab.attribute(css(".thrust .line"), "d")
    == "M {spot.points(List.filled_by(6, joint => dot(tab, joint)))}"
  tab.click("How to play")
  expect tab.has_text(css(".help"), "It’s drawn straight from joint to joint, and shifts")
}

test "a long press on S sends the climbers, and doesn't skip their crossing and go on" {
  tab = open_tab("/")
  lay(tab, "CDABE")
  tab.key_down("s")
  for _ in 0..2 { tab.key_repeat("s") }
  tab.key_up("s")
  expect tab.texts(css("header h2")) == ["1 The Doorstep"] and tab.is_visible("Skip to the end")
}

test "a held shortcut does what one press does, apart from Undo and Redo, which go on" {
  set_time_limit(120s)
  command = each(commands)
  presses = if command.id is :undo | :redo { 2 } else { 1 }
  (held, pressed) = (open_tab("/", browser: "held"), open_tab("/", browser: "pressed"))

  // The arch lands and isn't the guide's, and there's plenty to undo and to redo.
  for tab in [held, pressed] {
    lay_from_another_tab(tab, 1, "DAB")
    for control in ["Add C", "Add E", "Flip A", "Flip B", "Flip C"] { tab.click(control) }
    for _ in 0..3 { tab.press("ctrl+z") }
  }

  keys = command.keys.split('+').list().map(key => Text(key.replace("mod", "ctrl")))
  before = held.screen()
  for key in keys { held.key_down(key) }
  held.key_repeat(keys[keys.size - 1])
  for key in keys { held.key_up(key) }
  for _ in 0..presses { pressed.press(keys.join("+")) }
  expect held.screen() == pressed.screen() and held.screen() != before
}

test "Undo goes back to the arrival after a thousand changes, and Redo goes all the way forward" {
  set_time_limit(10m)
  tab = open_at(2, "FDACEB")
  tab.click("Clear the arch")
  for _ in 0..1000 { tab.press("l") }
  for (button, key, word, listed) in [
    ("Undo", "ctrl+z", "FDACEB", "70, 90 and 80"),
    ("Redo", "ctrl+shift+z", "", "90, 80 and 70"),
  ] {
    for _ in 0..1000 { tab.press(key) }
    expect tab.is_enabled(button)
    tab.click(button)
    expect (drawn_word(tab), weights(tab)) == (word, listed) and tab.is_disabled(button)
  }
}
