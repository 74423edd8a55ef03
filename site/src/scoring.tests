// The stars and the margin that a crossing earns, and that every finished crossing is scored.
import test_tabs { becomes_true, css, open_tab, wait }
import ./helpers {
  advice, cross, drawn_word, lay, lay_from_another_tab, on_route, open_at, saved, send, stars,
  travel,
}

with test_tabs

test "a closer crossing earns fewer stars, and the route keeps the best" {
  tab = open_tab("/")
  travel(tab, 2)
  cross(tab, "CFDABE")
  expect advice(tab)
    == "At its tightest, the line had 0 mm of snow to spare. Another star takes 22 mm."
  expect stars(tab, ".verdict") == 1
  cross(tab, "FBCADE")
  expect stars(tab, ".verdict") == 3
  cross(tab, "CFDABE")
  tab.click("Route")
  expect stars(tab, "#stop-2") == 3 and stars(tab, "#stop-1") == 0
  expect tab.texts(css(".stop-score small")) == ["54 mm"]
}

// The guide's arch has 54 mm to spare, so the second star comes at 22 mm and the third at 44 mm.
test "the route shows the stars that each better crossing earned, after a reload too" {
  tab = open_tab("/")
  travel(tab, 2)
  for (word, earned) in [("CFDABE", 1), ("BEFADC", 2), ("FBCADE", 3)] {
    cross(tab, word)
    expect stars(tab, ".verdict") == earned
    tab.reload()
    tab.click("Route")
    expect stars(tab, "#stop-2") == earned and stars(tab, ".route") == earned
    tab.click("Close")
  }
}

test "a collapse earns nothing, and nor does a crossing that's left part way" {
  tab = open_tab("/")
  tab.set_frame_rate(10)
  lay(tab, "CDABE")
  tab.click("Send the climbers")
  wait(1s)
  travel(tab, 2)
  wait(10s)
  cross(tab, "FEADCB")
  expect tab.is_visible("It hinged open") and not tab.is_visible("Next crevasse")
  tab.click("Route")
  expect stars(tab, ".route") == 0
}

type Ending =
  | watched
  | skipped
  | skipped_by_key
  | reduced_motion
  | reduced_part_way
  | hidden_a_while

test "a crossing is scored once it's over, however it got there" {
  set_time_limit(120s)
  ending = each(Ending.all)
  tab = open_at(1, "CDABE")
  tab.set_frame_rate(4)
  tab.set_reduced_motion(ending == :reduced_motion)
  tab.click("Send the climbers")
  expect saved(tab).scores.is_empty() == (ending != :reduced_motion)
  match ending {
    :watched | :reduced_motion => {}
    :skipped => tab.click("Skip to the end")
    :skipped_by_key => tab.press("s")
    :reduced_part_way => tab.set_reduced_motion(true)
    :hidden_a_while => {
      tab.hide()
      wait(1m)
      tab.show()
    }
  }

  expect becomes_true(30s, () => tab.is_visible("All three across"))
  tab.reload()
  expect on_route(tab, 1) == (3, "135 mm") and saved(tab).scores[1].arch == "CDABE"
}

test "two stars at one crevasse aren't saved as the three that they'd be at another" {
  tab = open_tab("/")
  travel(tab, 3)
  cross(tab, "FBaDeC")
  tab.reload()
  expect on_route(tab, 3) == (2, "64 mm")
}

// Each crevasse's arches get better, and lie on either side of its thresholds. The guides have 135,
// 54, 87, 79, 58, 68, 56, 67 and 37 mm to spare.
const crossings: List<(Int, Text, Int, Int)> = [
  (1, "EDCAB", 110, 3),
  (2, "EDBAFC", 21, 1), (2, "EBCDAF", 22, 2), (2, "FECADB", 36, 2), (2, "FBEADC", 44, 3),
  (3, "CEdFAB", 31, 1), (3, "CAEdFB", 37, 2), (3, "FBaDeC", 64, 2), (3, "FeBDaC", 73, 3),
  (4, "DFGBCAh", 31, 1), (4, "AbEhCFD", 35, 2), (4, "CaGFHEB", 59, 2), (4, "CdEHGF", 74, 3),
  (5, "BCHFDAG", 23, 1), (5, "DACFHGB", 25, 2), (5, "CGHFaED", 43, 2),
  (6, "EfHCdGA", 20, 1), (6, "AbHGDfE", 34, 2), (6, "BFDhCgE", 53, 2),
  (7, "HBcGIDF", 19, 1), (7, "ABCDEFI", 26, 2), (7, "EACBFDI", 39, 2), (7, "GcBHFAE", 54, 3),
  (8, "FCeIHADbG", 4, 1), (8, "GcBhDaFeI", 31, 2), (8, "FaECHGdBI", 45, 2),
  (9, "GCDEHA", 14, 1), (9, "DHBFAG", 16, 2), (9, "CBEgFHA", 29, 2), (9, "FGAEHC", 30, 3),
]

// The party comes from the first crevasse, so a guide that was left over from there would show.
test "at each crevasse, the stars that are saved are its own, and the best arch earns them again" {
  set_time_limit(120s)
  number = each(1..=9)
  tab = open_at(1, "EDCAB")
  if number != 1 { send(tab) }
  travel(tab, number)
  for (_, word, margin, earned) in crossings.filter(it => it.0 == number) {
    lay_from_another_tab(tab, number, word)
    send(tab)
    lay_from_another_tab(tab, number, "")
    tab.reload()
    expect on_route(tab, number) == (earned, "{margin} mm")
    tab.click("Best arch")
    send(tab)
    expect drawn_word(tab) == word and stars(tab, ".verdict") == earned
    expect advice(tab).starts_with("At its tightest, the line had {margin} mm")
  }
}
