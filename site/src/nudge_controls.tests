// The nudge's button and note: when they can be used, and how by the keys or a screen reader.
import test_tabs { becomes_true, css, wait }
import ./helpers { drawn_word, nudge_says, open_at, will_do }

with test_tabs

test "a screen reader hears each step, and the button keeps the focus" {
  tab = open_at(2, "FEADCB")
  status = css(".nudge [role=status]")
  expect tab.texts(status) == [""]
  for heard in ["1 change from a crossing Wedge B is marked.", "Move B between E and A", will_do] {
    tab.press_in(css("#nudge"), "enter")
    wait(50ms)
    expect tab.texts(status) == [heard] and tab.is_focused(css("#nudge"))
  }

  tab.click("Close the nudge")
  expect tab.texts(status) == [""] and tab.is_focused("Nudge")
}

test "a held N or Enter counts once, and so does a double click" {
  tab = open_at(2, "FEADCB")
  key = each("n", "enter")
  tab.focus("Nudge")
  tab.key_down(key)
  for _ in 0..3 {
    wait(50ms)
    tab.key_repeat(key)
  }

  tab.key_up(key)
  expect nudge_says(tab) == "1 change from a crossing"
  tab.double_click("Show me")
  expect (drawn_word(tab), nudge_says(tab)) == ("FEADCB", "Move B between E and A")
}

test "Nudge is disabled while the climbers are walking or falling, even with a wedge in hand" {
  tab = open_at(2, "FEADCB")
  tab.set_frame_rate(4)
  tab.click("Send the climbers")
  tab.press_in("Move wedge F", "space")
  tab.press("right")
  expect tab.is_disabled("Nudge")
  tab.press("escape")
  expect becomes_true(30s, () => tab.count(css(".hinge")) == 4)
  tab.press("n")
  expect tab.is_disabled("Nudge") and nudge_says(tab) == "" and tab.count(css(".hinge")) == 4
  expect becomes_true(30s, () => tab.is_visible("Back to the arch")) and tab.is_enabled("Nudge")
}
