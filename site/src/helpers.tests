// What the page tests share.
import json
import test_tabs { BoundingBox, BrowserTab, TabStorageArea, css, open_blank_tab, wait }
import ./journal { Journal, Score }
import ./lineup { Leader }
import ./spot { Spot }

// Opening a tab

// Buttons are larger on a touch screen, so a phone isn't laid out just like a window of its size.
pub data Screen { width: Int, height: Int, has_touch: Bool }

pub fn window(width: Int, height: Int) -> Screen { Screen { width, height, has_touch: false } }
pub fn phone(width: Int, height: Int) -> Screen { Screen { width, height, has_touch: true } }

// Opens a tab whose saved journal is this text. With no `screen`, it's a window of 1280 by 800.
pub fn open_journal(text: Str, screen: Screen? = none) -> BrowserTab {
  tab = open_blank_tab()
  if screen is some(it) {
    if it.has_touch { tab.add_touch_screen() }
    tab.resize(it.width, it.height)
  }

  tab.store(:local, "journal", text)
  tab.visit("/")
  tab
}

// Opens a tab at this crevasse, with this arch laid and nothing else in its journal.
pub fn open_at(number: Int, word: Str, screen: Screen? = none) -> BrowserTab {
  journal = Journal { at: number, arches: Map.of([number], at => (at, Text(word))) }
  open_journal(json.encode(journal), screen: screen)
}

// Playing

// Takes out whatever is laid, and lays these wedges by their cards.
pub fn lay(tab: BrowserTab, word: Str) {
  for letter in tab.texts(css(".arch-row text")) { tab.click("Take out {letter}") }
  for letter in word.chars {
    capital = "{letter}".upper_ascii()
    tab.click("Add {capital}")
    if capital != "{letter}" { tab.click("Flip {capital}") }
  }
}

pub fn travel(tab: BrowserTab, number: Int) {
  tab.click("Route")
  tab.click(css("#stop-{number}"))
}

// A click or a tap scrolls its button into sight, and a key doesn't.
pub type Device = mouse | finger | keys

// Sends the climbers and skips to the end. Returns `collapses`, or a sentence as `stands` words it.
pub fn send(tab: BrowserTab, by: Device = :mouse) -> ignorable Text {
  for button in ["Send the climbers", "Skip to the end"] {
    match by {
      :mouse => tab.click(button)
      :finger => tab.tap(button)
      :keys => tab.press("s")
    }
  }

  if tab.is_visible(collapses) { collapses } else { advice(tab) }
}

pub const collapses = "It hinged open"

pub fn stands(margin: Int, next_star: Int? = none) -> Text {
  said = "At its tightest, the line had {margin} mm of snow to spare."
  if next_star is some(needed) { "{said} Another star takes {needed} mm." } else { said }
}

pub fn cross(tab: BrowserTab, word: Str) {
  lay(tab, word)
  send(tab)
}

// Reading the words, the cards and the route

pub fn pile(tab: BrowserTab) -> Text { tab.texts(css(".pile-row text")).join("") }

pub fn bend(tab: BrowserTab) -> Text { tab.texts(css(".checks b"))[0] }

pub fn advice(tab: BrowserTab) -> Text { tab.texts(css(".advice")).join("") }

// The weights as the heading lists them.
pub fn weights(tab: BrowserTab) -> Text {
  tab.texts(css(".loads")).join("").replace("Climbers of ", "").cut_text(" kg").0
}

// The stars that are lit inside the element that this selector names.
pub fn stars(tab: BrowserTab, within: Str) -> Int { tab.count(css("{within} .earned")) }

// The stars and the margin that the route shows for a crevasse, which has no margin until it's
// crossed.
pub fn on_route(tab: BrowserTab, number: Int) -> (Int, Text) {
  tab.click("Route")
  earned = stars(tab, "#stop-{number}")
  margin = tab.texts(css("#stop-{number} .stop-score small")).join("")
  tab.click("Close")
  (earned, margin)
}

// Reading the picture

// The arch in the picture as a word, with a small letter for each block that's drawn flipped.
pub fn drawn_word(tab: BrowserTab) -> Text {
  flipped = tab.texts(css(".world > .block .flipped + text"))
  letters = tab.texts(css(".world > .block"))
  letters.map(it => if flipped.has(it) { it.lower_ascii() } else { it }).join("")
}

pub fn block(letter: Str) -> Text { css(".world > .block", text: letter) }

// Where the thrust line is drawn crossing a joint.
pub fn dot(tab: BrowserTab, joint: Int) -> Spot {
  target = css(".thrust circle:nth-of-type({joint + 1})")
  Spot { x: number_in(tab, target, "cx"), y: number_in(tab, target, "cy") }
}

pub fn feet(tab: BrowserTab, climber: Int) -> Spot {
  transform = tab.attribute(css(".climber-{climber}"), "transform") else ""
  numbers = transform.replace("translate(", "").replace(")", "").split(' ').list()
  [x, y] = numbers.filter_map(it => it.to_float()) else panic("the transform has another form")
  Spot { x, y }
}

// Each climber's jacket and the width of their pack, from the front of the rope to the back.
pub fn on_the_rope(tab: BrowserTab) -> List<(Str, F64)> {
  jackets: [Str] = ["yellow", "red", "green"]
  [0, 1, 2]
    .sorted_by(climber => -feet(tab, climber).x.round().to_int_clamped(-9999, 9999))
    .map(climber => (jackets[climber], number_in(tab, css(".climber-{climber} .pack"), "width")))
}

pub fn number_in(tab: BrowserTab, target: Str, attribute: Str) -> F64 {
  tab.attribute(target, attribute)?.to_float() else panic("{target} has no number in {attribute}")
}

// The numbers in an element's CSS transform, which begins with a `translate`.
pub fn transform(tab: BrowserTab, target: Str) -> List<F64> {
  (_, rest) = (tab.attribute(target, "style") else "").cut_text("translate(")
  (numbers, _) = (rest else "").cut(';')
  var bare: Text = numbers
  for unit in ["px,", "px)", "rotate(", "deg)"] { bare = bare.replace(unit, "") }
  bare.split(' ').list().filter_map(word => word.to_float()).map(it => it.round_to(1))
}

pub fn middle_of(box: BoundingBox) -> Spot {
  Spot { x: box.x + box.width / 2.0, y: box.y + box.height / 2.0 }
}

// What's saved, and other tabs

pub fn saved(tab: BrowserTab) -> Journal {
  json.decode<Journal>(tab.stored(:local, "journal") else "\{}")
}

pub data Stored { area: TabStorageArea, key: Text, text: Text? }

pub fn all_stored(tab: BrowserTab) -> List<Stored> {
  [TabStorageArea.local, :unsent].flat_map(area => {
    tab.stored_keys(area).map(key => Stored { area, key, text: tab.stored(area, key) })
  })
}

// Changes the saved journal, as another tab would. A tab that's asleep doesn't hear of it.
fn save_from_another_tab(tab: BrowserTab, is_heard: Bool, change: fn(edit Journal)) {
  var journal = saved(tab)
  change(edit journal)
  tab.store(:local, "journal", json.encode(journal), is_heard: is_heard)
}

pub fn lay_from_another_tab(tab: BrowserTab, number: Int, word: Str, is_heard: Bool = true) {
  save_from_another_tab(tab, is_heard, it => it.arches[number] = word)
}

pub fn lead_from_another_tab(tab: BrowserTab, number: Int, leader: Leader, is_heard: Bool = true) {
  save_from_another_tab(tab, is_heard, it => it.leaders[number] = leader)
}

// With none, this erases the score.
pub fn score_from_another_tab(tab: BrowserTab, number: Int, score: Score?, is_heard: Bool = true) {
  save_from_another_tab(tab, is_heard, it => {
    if score is some(kept) { it.scores[number] = kept } else { it.scores.swap_remove(number) }
  })
}

// Nudges

pub const will_do = "This arch will do. Send the climbers."

// What the nudge says just now, which is nothing if it's off.
pub fn nudge_says(tab: BrowserTab) -> Text { tab.texts(css(".nudge .said")).join("") }

// The same, once it has had time to look.
pub fn nudge_answer(tab: BrowserTab) -> Text {
  wait(50ms)
  nudge_says(tab)
}

// How many of its marks are drawn, of the card's, the block's and the outline.
pub fn nudge_marks(tab: BrowserTab) -> Int { tab.count(css(".nudged, .proposal")) }

pub fn ask_for_nudge(tab: BrowserTab) -> Text {
  tab.click("Nudge")
  nudge_answer(tab)
}

// Returns the change that it said, and the arch that Do it then laid.
pub fn follow_nudge(tab: BrowserTab) -> (Text, Text) {
  tab.click("Show me")
  said = nudge_says(tab)
  tab.click("Do it")
  (said, drawn_word(tab))
}

// At crevasse 2, with FEADCB laid and a nudge's Do it next.
pub fn ready_to_do_it() -> BrowserTab {
  tab = open_at(2, "FEADCB")
  _ = ask_for_nudge(tab)
  tab.click("Show me")
  expect nudge_says(tab) == "Move B between E and A" and nudge_marks(tab) == 3
  tab
}
