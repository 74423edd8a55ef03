import test_tabs { css, open_tab }
import ./helpers { cross, drawn_word }

with test_tabs

test "a card that's held while the party moves on isn't laid at the next crevasse" {
  tab = open_tab("/")
  cross(tab, "CDABE")
  tab.press_in("Move wedge C", "space")
  tab.press("s")
  tab.press("space")
  expect tab.texts(css("header h2")) == ["2 Thin Morning"] and drawn_word(tab) == ""
}
