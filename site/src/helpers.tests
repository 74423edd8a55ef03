import test_tabs { BrowserTab, css }

// The arch in the picture as a word, with a small letter for each block that's drawn flipped.
pub fn drawn_word(tab: BrowserTab) -> Text {
  flipped = tab.texts(css(".scene > .block .flipped + text"))
  letters = tab.texts(css(".scene > .block"))
  letters.map(it => if flipped.has(it) { it.lower_ascii() } else { it }).join("")
}

pub fn pile(tab: BrowserTab) -> Text { tab.texts(css(".pile-row text")).join("") }

pub fn advice(tab: BrowserTab) -> Text { tab.texts(css(".advice")).join("") }

// Takes out whatever is laid, and lays these wedges by their cards.
pub fn lay(tab: BrowserTab, word: Str) {
  for letter in tab.texts(css(".arch-row text")) { tab.click("Take out {letter}") }
  for letter in word.chars {
    capital = "{letter}".upper_ascii()
    tab.click("Add {capital}")
    if capital != "{letter}" { tab.click("Flip {capital}") }
  }
}
