// A nudge's three steps, and where they lead.
import test_tabs { BrowserTab, css, wait }
import ./helpers {
  all_stored, ask_for_nudge, drawn_word, follow_nudge, nudge_answer, nudge_says, on_route, open_at,
  open_journal, saved, send,
}
import ./charted
import ./spot

with test_tabs

const will_do = "This arch will do. Send the climbers."

// The letters that are marked in the arch's row, in the pile and in the picture.
fn marks(tab: BrowserTab) -> List<Text> {
  [".arch-row .nudged text", ".pile-row .nudged text", ".block:has(.arrowhead)"].map(
    it => tab.texts(css(it)).join("")
  )
}

fn outline(tab: BrowserTab) -> List<Text> {
  List.filled_by(
    tab.count(css(".proposal polygon")),
    i => tab.attribute(css(".proposal polygon:nth-child({i + 1})"), "points") else "",
  )
}

fn outline_of(number: Int, word: Str) -> List<Text> {
  it = charted.crevasses[number - 1]
  built = it.build(it.layout_of(word))
  List.filled_by(word.size, i => spot.points(spot.corners(built, i)))
}

test "after a collapse, a nudge calls the climbers back and mends the arch in three steps" {
  tab = open_at(2, "FEADCB")
  send(tab)
  expect tab.is_visible("It hinged open")
  before = all_stored(tab)
  expect ask_for_nudge(tab) == "1 change from a crossing" and tab.is_visible("Send the climbers")
  expect marks(tab) == ["B", "", "B"] and outline(tab) == []
  tab.click("Show me")
  expect marks(tab) == ["B", "", "B"] and outline(tab) == outline_of(2, "FEBADC")
  expect tab.attribute(css(".new-place"), "points") == outline(tab)[2]
  expect nudge_says(tab) == "Move B between E and A" and drawn_word(tab) == "FEADCB"
  expect all_stored(tab) == before and tab.is_disabled("Undo")
  tab.click("Do it")
  expect (drawn_word(tab), saved(tab).arches[2], nudge_says(tab)) == ("FEBADC", "FEBADC", will_do)
  expect marks(tab) == ["", "", ""] and outline(tab) == []
  send(tab)
  expect on_route(tab, 2) == (3, "46 mm") and tab.is_disabled("Nudge")
  tab.press("n")
  expect nudge_answer(tab) == "" and tab.is_visible("All three across")
}

test "a nudge starts again at each change to the arch, and a reload ends it" {
  tab = open_at(2, "FEADCB")
  _ = ask_for_nudge(tab)
  tab.click("Show me")
  tab.click("Flip F")
  expect outline(tab) == []
  expect nudge_answer(tab) == "2 changes from a crossing" and tab.is_visible("Show me")
  expect marks(tab) == ["B", "", "B"] and outline(tab) == []
  tab.click("Undo")
  expect nudge_answer(tab) == "1 change from a crossing" and tab.is_visible("Show me")
  tab.click("Hint")
  expect (drawn_word(tab), nudge_answer(tab)) == ("FB", "4 changes from a crossing")
  expect marks(tab) == ["", "A", ""]
  tab.reload()
  expect (drawn_word(tab), nudge_answer(tab)) == ("FB", "") and tab.is_enabled("Nudge")
}

test "once there's a star a nudge aims at another, and Do it is a change like any other" {
  tab = open_at(2, "BECDAF")
  expect ask_for_nudge(tab) == will_do
  tab.press("n")
  expect nudge_says(tab) == will_do and tab.attribute("Nudge", "aria-disabled") == "true"
  send(tab)
  expect on_route(tab, 2) == (1, "20 mm")
  expect ask_for_nudge(tab) == "1 change from another star"
  expect follow_nudge(tab) == ("Move C to the end", "BEDAFC")
  tab.click("Undo")
  expect drawn_word(tab) == "BECDAF"
  tab.click("Redo")
  expect drawn_word(tab) == "BEDAFC" and on_route(tab, 2) == (1, "20 mm")
  send(tab)
  expect on_route(tab, 2) == (2, "28 mm")
}

test "at an uncharted crevasse, the changes come in the order of their letters" {
  tab = open_journal(`{"at":10,"arches":[[10,"cAGEBdH"]],"scores":[]}`)
  expect ask_for_nudge(tab) == "3 changes from a crossing"
  expect follow_nudge(tab) == ("Take out A", "cGEBdH")
  expect follow_nudge(tab) == ("Move C between G and E", "GcEBdH")
  expect follow_nudge(tab) == ("Flip D", "GcEBDH")
  send(tab)
  expect on_route(tab, 10).1 == "24 mm"
}

test "of two arches that are as near and as good, a nudge leads to the first as a word" {
  tab = open_at(3, "FeCa")
  expect ask_for_nudge(tab) == "2 changes from a crossing"
  expect follow_nudge(tab) == ("Add B at the end", "FeCaB")
  expect follow_nudge(tab) == ("Add D at the end", "FeCaBD")
}

test "from no arch at all, the count goes down by one each time, with no waiting" {
  set_time_limit(120s)
  tab = open_at(8, "")
  _ = ask_for_nudge(tab)
  expect marks(tab) == ["", "A", ""]
  for left in reverse 1..=10 {
    expect nudge_says(tab) == "{left.with_noun("change", "changes")} from a crossing"
    _ = follow_nudge(tab)
  }

  expect (drawn_word(tab), nudge_says(tab)) == ("IfDABEHCG", will_do)
  send(tab)
  expect on_route(tab, 8) == (3, "54 mm")
}

test "while it looks it says so, and its answer is for the arch that's laid by then" {
  tab = open_at(2, "FEADCB")
  tab.press("n")
  expect nudge_says(tab) == "Looking for the nearest arch…"
  wait(5ms)
  tab.press("n")
  tab.click("Flip F")
  for _ in 0..9 {
    expect nudge_says(tab) == "Looking for the nearest arch…"
    expect marks(tab) == ["", "", ""]
    wait(1ms)
  }

  expect nudge_answer(tab) == "2 changes from a crossing"
}

test "a screen reader hears each step, and the button keeps the focus" {
  tab = open_at(2, "FEADCB")
  status = css(".nudge [role=status]")
  expect tab.texts(status) == [""]
  for heard in ["1 change from a crossing Wedge B is marked.", "Move B between E and A", will_do] {
    tab.press_in(css("#nudge"), "enter")
    wait(50ms)
    expect tab.texts(status) == [heard] and tab.is_focused(css("#nudge"))
  }

  tab.click("Close the nudge")
  expect tab.texts(status) == [""] and tab.is_focused("Nudge")
}

test "a held N or Enter counts once, and so does a double click" {
  tab = open_at(2, "FEADCB")
  key = each("n", "enter")
  tab.focus("Nudge")
  tab.key_down(key)
  for _ in 0..3 {
    wait(50ms)
    tab.key_repeat(key)
  }

  tab.key_up(key)
  expect nudge_says(tab) == "1 change from a crossing"
  tab.double_click("Show me")
  expect (drawn_word(tab), nudge_says(tab)) == ("FEADCB", "Move B between E and A")
}
