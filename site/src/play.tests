// Plays the page at random, and beside a model in which an arch is just a word, and a leader is a
// count of swaps.
import random { Rng }
import test_tabs { open_tab }
import ./helpers {
  cross, drawn_word, lay, lay_from_another_tab, lead_from_another_tab, pile, saved, send, travel,
  weights,
}
import ./lineup { Leader }

with test_tabs

type Step =
  | click(Int)
  | take_out(Int)
  | hint
  | clear
  | undo
  | redo
  | reload
  | change_place
  | stay
  | cross(Int)
  | best
  | swap
  | other_swaps(is_here: Bool)
  | other_tab(is_here: Bool, word: Text)

// Both crevasses have wedges A to E.
fn any_step(edit rng: Rng) -> Step {
  match rng.below(38) {
    0..=6 => :click(rng.below(5))
    7..=9 => :take_out(rng.below(5))
    10..=11 => :hint
    12..=14 => :undo
    15..=16 => :redo
    17 => :clear
    18 => :reload
    19 => :change_place
    20..=21 => :stay
    22..=25 => :cross(rng.below(4))
    26..=28 => :best
    29..=32 => :swap
    33..=34 => :other_swaps(rng.chance(0.5))
    else => :other_tab(rng.chance(0.5), ["", "EbA", "DCBAE"][rng.below(3)])
  }
}

// The first crevasse and the third, whose guide has flipped wedges.
// `ways` has arches that land, each with its margin behind each leader, if it stands.
data Place {
  number: Int,
  wedges: Text,
  guide: Text,
  word: Text,
  swaps: Int = 0,
  ways: List<(Text, [Int?; 3])>,
  best: (Text, Int, Int)? = none,
}

fn hinted(place: Place) -> Text {
  var word = ""
  for letter in place.guide.chars {
    word.push_char(letter)
    if not place.word.starts_with(word) { break }
  }

  word
}

// This runs in Chromium, where a few long sessions cost much less than many short ones.
test "whatever the player does, the picture, the pile, the leader and the best arches are the model's" {
  set_time_limit(120s)
  var rng = random.new(each(1, 2, 3))
  tab = open_tab("/")
  var here = Place {
    number: 1,
    wedges: "ABCDE",
    guide: "CDABE",
    word: "CDA",
    ways: [
      ("EDCAB", [110, 100, 105]),
      ("CDEBA", [127, 117, 121]),
      ("EBCDA", [132, 135, 129]),
      ("CDABE", [135, 125, 129]),
    ],
  }

  var away = Place {
    number: 3,
    wedges: "ABCDEF",
    guide: "FeCaDB",
    word: "",
    ways: [
      ("FEdBCA", [none, none, none]),
      ("FBaDeC", [64, 65, 62]),
      ("FeCaBD", [87, 82, 83]),
      ("FeCaDB", [87, 84, 85]),
    ],
  }

  var past = List<(Text, Int)>(), future = List<(Text, Int)>()
  for _ in 0..91 {
    (step, before) = (any_step(edit rng), copy here.word)
    was = (copy here.word, here.swaps)
    match step {
      :click(id) => {
        (capital, small) = ("ABCDE"[id..id + 1], "abcde"[id..id + 1])
        is_laid = before.upper_ascii().contains(capital)
        tab.click(if is_laid { "Flip {capital}" } else { "Add {capital}" })
        here.word = if not is_laid {
          before + capital
        } else if before.contains(capital) {
          before.replace(capital, small)
        } else {
          before.replace(small, capital)
        }
      }
      :take_out(id) => {
        (capital, small) = ("ABCDE"[id..id + 1], "abcde"[id..id + 1])
        here.word = before.replace(capital, "").replace(small, "")
        if here.word != before { tab.click("Take out {capital}") }
      }
      :hint => {
        tab.press("h")
        here.word = hinted(here)
      }
      :clear => {
        if not before.is_empty() { tab.click("Clear the arch") }
        here.word = ""
      }
      :undo => {
        tab.press("ctrl+z")
        if past.pop() is some(earlier) {
          future.push(was)
          (here.word, here.swaps) = earlier
        }
      }
      :redo => {
        tab.press("ctrl+shift+z")
        if future.pop() is some(later) {
          past.push(was)
          (here.word, here.swaps) = later
        }
      }
      :reload => tab.reload()
      :change_place => {
        travel(tab, away.number)
        (here, away) = (away, here)
      }
      :stay => travel(tab, here.number)
      :cross(way) => {
        (word, margins) = copy here.ways[way]
        lay_from_another_tab(tab, here.number, "")
        lay_from_another_tab(tab, here.number, word)
        send(tab, by: :keys)
        here.word = word
        if margins[here.swaps] is some(spare)
            and not (here.best is some((_, _, kept)) and kept >= spare) {
          here.best = (word, here.swaps, spare)
        }
      }
      :best => if here.best is some((word, swaps, _)) and (word, swaps) != was {
        tab.click("Best arch")
        (here.word, here.swaps) = (word, swaps)
      }
      :swap => {
        tab.press("l")
        here.swaps = (here.swaps + 1) % 3
      }
      :other_swaps(is_here) => {
        edit place = if is_here { here } else { away }
        place.swaps = (place.swaps + 1) % 3
        lead_from_another_tab(tab, place.number, Leader(place.swaps))
      }
      :other_tab(is_here, word) => {
        edit place = if is_here { here } else { away }
        place.word = word
        lay_from_another_tab(tab, place.number, word)
      }
    }

    is_changed = (here.word, here.swaps) != was
    match step {
      :reload | :change_place | :cross(_) => (past, future) = ([], [])
      :undo | :redo => {}
      :other_tab(_, _) | :other_swaps(_) => if is_changed { (past, future) = ([], []) }
      else => if is_changed { (past, future) = (past + [was], []) }
    }

    spare = here.wedges.bytes.filter(letter => not here.word.upper_ascii().has(letter))
    expect (drawn_word(tab), pile(tab)) == (here.word, spare.utf8_lossy())
    expect weights(tab) == ["70, 90 and 80", "90, 80 and 70", "80, 70 and 90"][here.swaps]
    expect (tab.is_disabled("Undo"), tab.is_disabled("Redo"))
      == (past.is_empty(), future.is_empty())
    expect tab.is_enabled("Best arch")
      == (here.best is some((word, swaps, _)) and (word, swaps) != (here.word, here.swaps))
    for place in [here, away] {
      expect saved(tab).scores
          .get(place.number)
          .map(it => (it.arch else "", Int(it.leader), it.margin))
        == place.best
    }
  }
}

test "random play never breaks the page" {
  set_time_limit(480s)
  tab = open_tab("/")
  tab.set_frame_rate(4)
  lay(tab, "CDABE")
  tab.run_random_steps(120)
}
