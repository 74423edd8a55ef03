// The keys, and what holding one does.
import test_tabs { css, open_tab, role }
import ./helpers { drawn_word, lay, lay_from_another_tab, open_at, send, weights }

with test_tabs

test "the keys do what the help says, and nothing while it's open" {
  tab = open_tab("/")
  tab.press("s")
  tab.press("?")
  tab.press("h")
  expect tab.is_visible(role(:dialog, "How to play"))
  tab.press("escape")
  expect drawn_word(tab) == "CDA"
  for _ in 0..2 { tab.press("h") }
  send(tab, by: :keys)
  expect tab.is_visible("All three across")
}

test "a long press on S sends the climbers, and doesn't skip their crossing and go on" {
  tab = open_tab("/")
  lay(tab, "CDABE")
  tab.key_down("s")
  for _ in 0..2 { tab.key_repeat("s") }
  tab.key_up("s")
  expect tab.texts(css("header h2")) == ["1 The Doorstep"] and tab.is_visible("Skip to the end")
}

test "a held shortcut does what one press does, apart from Undo and Redo, which go on" {
  set_time_limit(120s)
  command = each(commands)
  presses = if command.id is :undo | :redo { 2 } else { 1 }
  (held, pressed) = (open_tab("/", browser: "held"), open_tab("/", browser: "pressed"))

  // The arch lands and isn't the guide's, and there's plenty to undo and to redo.
  for tab in [held, pressed] {
    lay_from_another_tab(tab, 1, "DAB")
    for control in ["Add C", "Add E", "Flip A", "Flip B", "Flip C"] { tab.click(control) }
    for _ in 0..3 { tab.press("ctrl+z") }
  }

  keys = command.keys.split('+').list().map(key => Text(key.replace("mod", "ctrl")))
  before = held.screen()
  for key in keys { held.key_down(key) }
  held.key_repeat(keys[keys.size - 1])
  for key in keys { held.key_up(key) }
  for _ in 0..presses { pressed.press(keys.join("+")) }
  expect held.screen() == pressed.screen() and held.screen() != before
}

test "a held L swaps once" {
  tab = open_at(2, "")
  tab.key_down("l")
  for _ in 0..4 { tab.key_repeat("l") }
  tab.key_up("l")
  expect weights(tab) == "90, 80 and 70"
}
