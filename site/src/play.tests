// Plays the page beside a model in which an arch is just a word.
import random { Rng }
import test_tabs { BrowserTab, open_tab }
import ./helpers { drawn_word, lay_from_another_tab, pile, saved, travel }

with test_tabs

type Step =
  | click(Int)
  | take_out(Int)
  | hint
  | clear
  | undo
  | redo
  | reload
  | change_place
  | stay
  | cross(Int)
  | best
  | other_tab(is_here: Bool, word: Text)

// Both crevasses have wedges A to E.
fn any_step(edit rng: Rng) -> Step {
  match rng.below(32) {
    0..=6 => :click(rng.below(5))
    7..=9 => :take_out(rng.below(5))
    10..=11 => :hint
    12..=14 => :undo
    15..=16 => :redo
    17 => :clear
    18 => :reload
    19 => :change_place
    20..=21 => :stay
    22..=25 => :cross(rng.below(4))
    26..=28 => :best
    else => :other_tab(rng.chance(0.5), ["", "EbA", "DCBAE"][rng.below(3)])
  }
}

// The first crevasse and the third, whose guide has flipped wedges.
// `ways` has arches that land, each with its margin if it stands.
data Place {
  number: Int,
  wedges: Text,
  guide: Text,
  word: Text,
  ways: List<(Text, Int?)>,
  best: (Text, Int)? = none,
}

fn hinted(place: Place) -> Text {
  var word = ""
  for letter in place.guide.chars {
    word.push_char(letter)
    if not place.word.starts_with(word) { break }
  }

  word
}

// This runs in Chromium, where a few long sessions cost much less than many short ones.
test "whatever the player does, the picture, the pile and the best arches are the model's" {
  set_time_limit(120s)
  var rng = random.new(each(1, 2, 3))
  tab = open_tab("/")
  var here = Place {
    number: 1,
    wedges: "ABCDE",
    guide: "CDABE",
    word: "CDA",
    ways: [("EDCAB", 110), ("CDEBA", 127), ("EBCDA", 132), ("CDABE", 135)],
  }

  var away = Place {
    number: 3,
    wedges: "ABCDEF",
    guide: "FeCaDB",
    word: "",
    ways: [("FEdBCA", none), ("FBaDeC", 64), ("FeCaBD", 87), ("FeCaDB", 87)],
  }

  var past = List<Text>(), future = List<Text>()
  for _ in 0..77 {
    (step, before) = (any_step(edit rng), copy here.word)
    match step {
      :click(id) => {
        (capital, small) = ("ABCDE"[id..id + 1], "abcde"[id..id + 1])
        is_laid = before.upper_ascii().contains(capital)
        tab.click(if is_laid { "Flip {capital}" } else { "Add {capital}" })
        here.word = if not is_laid {
          before + capital
        } else if before.contains(capital) {
          before.replace(capital, small)
        } else {
          before.replace(small, capital)
        }
      }
      :take_out(id) => {
        (capital, small) = ("ABCDE"[id..id + 1], "abcde"[id..id + 1])
        here.word = before.replace(capital, "").replace(small, "")
        if here.word != before { tab.click("Take out {capital}") }
      }
      :hint => {
        tab.press("h")
        here.word = hinted(here)
      }
      :clear => {
        if not before.is_empty() { tab.click("Clear the arch") }
        here.word = ""
      }
      :undo => {
        tab.press("ctrl+z")
        if past.pop() is some(word) {
          future.push(before)
          here.word = word
        }
      }
      :redo => {
        tab.press("ctrl+shift+z")
        if future.pop() is some(word) {
          past.push(before)
          here.word = word
        }
      }
      :reload => tab.reload()
      :change_place => {
        travel(tab, away.number)
        (here, away) = (away, here)
      }
      :stay => travel(tab, here.number)
      :cross(way) => {
        (word, margin) = copy here.ways[way]
        lay_from_another_tab(tab, here.number, "")
        lay_from_another_tab(tab, here.number, word)
        for key in ["s", "s"] { tab.press(key) }
        here.word = word
        if margin is some(spare) and not (here.best is some((_, kept)) and kept >= spare) {
          here.best = (word, spare)
        }
      }
      :best => if here.best is some((word, _)) and word != before {
        tab.click("Best arch")
        here.word = word
      }
      :other_tab(is_here, word) => {
        edit place = if is_here { here } else { away }
        place.word = word
        lay_from_another_tab(tab, place.number, word)
      }
    }

    match step {
      :reload | :change_place | :cross(_) => (past, future) = ([], [])
      :undo | :redo => {}
      :other_tab(_, _) => if here.word != before { (past, future) = ([], []) }
      else => if here.word != before { (past, future) = (past + [before], []) }
    }

    spare = here.wedges.bytes.filter(letter => not here.word.upper_ascii().has(letter))
    expect (drawn_word(tab), pile(tab)) == (here.word, spare.utf8_lossy())
    expect (tab.is_disabled("Undo"), tab.is_disabled("Redo"))
      == (past.is_empty(), future.is_empty())
    expect tab.is_enabled("Best arch") == (here.best is some((word, _)) and word != here.word)
    for place in [here, away] {
      expect saved(tab).scores.get(place.number).map(it => (it.arch else "", it.margin))
        == place.best
    }
  }
}
