// Adding, flipping and taking out wedges, and what the panel says of an arch that hasn't landed.
import test_tabs { css, open_tab, wait }
import ./helpers { advice, bend, block, drawn_word, lay, open_at, phone, pile }

with test_tabs

test "the first crevasse opens with three wedges laid, and two more land it" {
  tab = open_tab("/")
  expect (drawn_word(tab), pile(tab)) == ("CDA", "BE")
  expect tab.texts(css(".arch-row .size")) == ["20° 0.9 m", "10° 0.9 m", "35° 1.1 m"]
  expect tab.texts(css(".checks dd")) == ["65° needs 110°", "2.1 m at most 25 cm"]
  expect advice(tab) == "It stops short of the ring." and tab.count(css(".aim")) == 1

  tab.click("Add B")
  tab.click("Add E")
  expect (drawn_word(tab), pile(tab)) == ("CDABE", "")
  expect tab.count(css(".checks .met")) == 2 and tab.count(css(".aim")) == 0
}

test "a flipped wedge counts against the bend, and comes out of the pile right way up" {
  tab = open_tab("/")
  tab.click("Flip D")
  expect drawn_word(tab) == "CdA" and bend(tab) == "45°"
  expect tab.texts(css(".arch-row .size b")) == ["20°", "−10°", "35°"]
  tab.click("Take out D")
  expect (drawn_word(tab), pile(tab)) == ("CA", "BDE")
  tab.click("Add D")
  expect drawn_word(tab) == "CAD" and tab.is_focused("Flip D")
}

test "the advice says which way the arch misses" {
  tab = open_tab("/")
  lay(tab, "")
  expect advice(tab) == "Pick a wedge from the pile to start the arch."
  lay(tab, "ABECD")
  expect advice(tab) == "It ends too low. Save sharper wedges for later."
  lay(tab, "DCEBA")
  expect advice(tab) == "It ends too high. Bring sharper wedges earlier."
  lay(tab, "ab")
  expect advice(tab) == "The arch curls back on itself, so nobody could walk over it."
}

test "pointing at a wedge in the pile shows where it would go, and doesn't lay it" {
  tab = open_tab("/")
  tab.hover("Add B")
  expect tab.texts(css(".ghost")) == ["B"] and drawn_word(tab) == "CDA"
  tab.click("Add B")
  tab.hover(css("h1"))
  expect tab.count(css(".ghost")) == 0
}

test "a tap adds a wedge or flips it, and leaves no ghost behind" {
  tab = open_at(1, "CDA", screen: phone(390, 800))
  tab.tap("Add B")
  tab.tap("Flip C")
  wait(1s)
  tab.tap(block("A"))
  expect drawn_word(tab) == "cDaB" and tab.count(css(".ghost")) == 0
}
