// How a collapse is marked, in the picture, the words and the cards.
import test_tabs { BrowserTab, becomes_true, css, open_tab, wait }
import ./charted
import ./helpers { advice, block, cross, drawn_word, lay, number_in, send, transform, travel }
import ./spot { Spot }

with test_tabs

test "a collapse is marked at the joints that were blamed, in the picture, the words and the cards" {
  tab = open_tab("/")
  travel(tab, 2)
  cross(tab, "FEADCB")
  expect advice(tab) == "Their weight opened it at the near ledge, E–A, D–C and the far ledge."
  expect tab.texts(css(".hinged-before text")) == ["F", "A", "C"]
  expect tab.texts(css(".hinged-after text")) == ["E", "D", "B"]

  second = charted.crevasses[1]
  joints = second.build(second.layout_of("FEADCB")).joints
  expect tab.count(css(".hinge")) == 4
  for (joint, corner) in [
    (0, joints[0].top),
    (2, joints[2].under),
    (4, joints[4].top),
    (6, joints[6].under),
  ] {
    pin = css(".hinge[data-joint='{joint}'] .pin")
    expect Spot { x: number_in(tab, pin, "cx"), y: number_in(tab, pin, "cy") } == spot.of(corner)
  }

  tab.click("Back to the arch")
  expect tab.count(css(".hinge")) == 0 and drawn_word(tab) == "FEADCB"
}

test "the joints that weren't blamed have no red dot" {
  tab = open_tab("/")
  travel(tab, 2)
  cross(tab, "FEADCB")
  expect tab.count(css(".pin")) == 4 and tab.count(css(".escapes circle")) == 0
}

// These have flipped wedges, hinges on both kinds of end, and one that falls with nobody on it.
test "at any crevasse, the pins and the cards mark the corners that the calculation blamed" {
  set_time_limit(120s)
  (number, word) = each((3, "FBeaCD"), (4, "hGDECBFa"), (6, "HAGfdCE"), (8, "ADIHebCGF"))
  it = charted.crevasses[number - 1]
  crossed = it.cross(it.layout_of(word)) else panic("it doesn't land")
  blamed = crossed.collapse?.hinges else panic("it stands")
  tab = open_tab("/")
  travel(tab, number)
  cross(tab, word)
  expect tab.count(css(".hinge")) == 4
  for hinge in blamed {
    joint = crossed.arch.joints[hinge.joint]
    pin = css(".hinge[data-joint='{hinge.joint}'] .pin")
    expect Spot { x: number_in(tab, pin, "cx"), y: number_in(tab, pin, "cy") }
      == spot.of(if hinge.side == :under { joint.under } else { joint.top })
  }

  (letters, joints) = (word.upper_ascii(), blamed.map(hinge => hinge.joint))
  expect tab.texts(css(".hinged-before text"))
    == joints.filter(at => at < word.size).map(at => Text(letters[at..at + 1]))
  expect tab.texts(css(".hinged-after text"))
    == joints.filter(at => at > 0).map(at => Text(letters[at - 1..at]))
}

// The circles in the picture that aren't part of a climber or a hinge.
fn other_dots(tab: BrowserTab) -> Int {
  tab.count(css(".scene circle")) - tab.count(css(".climber circle, .hinge circle"))
}

test "all through a collapse and its replay, the hinges are the only dots in the picture" {
  set_time_limit(120s)
  (number, word) = each((3, "FEdBCA"), (8, "ADIHebCGF"))
  tab = open_tab("/")
  tab.set_frame_rate(4)
  travel(tab, number)
  lay(tab, word)
  tab.click("Send the climbers")
  expect becomes_true(30s, () => tab.count(css(".hinge")) == 4)
  while tab.is_visible("Skip to the end") {
    expect other_dots(tab) == 0
    wait(250ms)
  }

  expect other_dots(tab) == 0 and tab.count(css(".escapes")) == 1
  tab.press_in("Replay", "end")
  expect other_dots(tab) == 0 and tab.count(css(".hinge")) == 4

  // Without the hinges, the line has its dots again.
  tab.click("Back to the arch")
  expect other_dots(tab) == word.size + 1
}

test "nothing is blamed until the climbers get there, and the blocks fold before they fall" {
  tab = open_tab("/")
  tab.set_frame_rate(10)
  travel(tab, 2)
  lay(tab, "FEADCB")
  tab.click("Send the climbers")
  wait(1s)
  expect tab.count(css(".hinge")) == 0 and tab.count(css(".escapes")) == 0
  expect becomes_true(20s, () => tab.count(css(".hinge")) == 4)
  expect tab.count(css(".outline")) == 0 and tab.count(css(".escapes")) == 1
  wait(5s)
  expect tab.count(css(".outline")) == 1 and tab.is_visible("Back to the arch")
}

test "as it folds, the blocks between two hinges turn together, and the marks go with them" {
  tab = open_tab("/")
  travel(tab, 2)
  cross(tab, "FEADCB")
  marked = number_in(tab, css(".hinge[data-joint='4'] .pin"), "cy")
  tab.type("Replay", "10")
  standing = ["F", "E", "A", "D", "C", "B"].map(letter => transform(tab, block(letter))[2])
  tab.type("Replay", "150")
  folded = ["F", "E", "A", "D", "C", "B"].map(letter => transform(tab, block(letter))[2])
  turn = List.filled_by(6, i => folded[i] - standing[i])
  for i in [0, 2, 4] { expect turn[i].is_near(turn[i + 1], 0.15) }
  expect turn[0] < -2.0 and turn[2] > 2.0 and turn[4] < -2.0
  expect number_in(tab, css(".hinge[data-joint='4'] .pin"), "cy") > marked + 5.0
}

test "an arch that can't carry itself says so, and falls before anyone is on it" {
  tab = open_tab("/")
  travel(tab, 3)
  lay(tab, "FBeaCD")
  expect advice(tab)
    == "It lands, but no thrust line fits inside it. It can’t even carry its own weight."
  send(tab)
  expect advice(tab).starts_with("Its own weight opened it at ")
}
