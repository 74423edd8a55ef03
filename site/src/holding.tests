// Holding a wedge, and putting it down where it was picked up.
import random
import test_tabs { BrowserTab, css, wait }
import ./charted
import ./helpers { block, drawn_word, lay_from_another_tab, open_at, saved, transform, window }
import ./spot { Spot }

with test_tabs

// With reduced motion the blocks don't slide, so there's no need to wait for them.
fn stop_sliding(tab: BrowserTab) {
  tab.set_reduced_motion(true)
  tab.set_frame_rate(10)
}

// The point of the window that's this share of a block's length from its near end.
fn on_block(tab: BrowserTab, letter: Str, share: F64) -> Spot {
  place = charted.crevasses[saved(tab).at - 1]
  wedge = place.pile[Int(letter[0] - 'A')]
  degrees = transform(tab, block(letter))[2]

  // The face's box is that of a rectangle, which has been turned and scaled.
  box = tab.bounding_box(css(".world > .block:nth-child({rank(tab, letter)} of .block) .face"))
  corner = spot.outline(wedge, place.thickness)[1]
  width = 2.0 * max(corner.turned(degrees).x.abs(), corner.turned(-degrees).x.abs())
  along = Spot { x: (share - 0.5) * F64(wedge.length) / 10.0 * box.width / width }
  Spot { x: box.x + box.width / 2.0, y: box.y + box.height / 2.0 } + along.turned(degrees)
}

fn rank(tab: BrowserTab, letter: Str) -> Int {
  1 + (drawn_word(tab).upper_ascii().find(letter[0]) else panic("{letter} isn't laid"))
}

fn press_with_finger(tab: BrowserTab, at: Spot, time: Duration) {
  tab.finger_down(css("html"), at.x, at.y)
  wait(time)
  tab.finger_up()
}

fn drag_with_mouse(tab: BrowserTab, from: Spot, through: [Spot]) {
  tab.point_at(css("html"), from.x, from.y)
  tab.pointer_down()
  for at in through { tab.point_at(css("html"), at.x, at.y) }
  tab.pointer_up()
}

test "a finger that rests near a block's end changes nothing, and a tap there flips it" {
  tab = open_at(2, "FBCADE", screen: window(390, 844))
  stop_sliding(tab)
  for share in [0.1, 0.9] {
    press_with_finger(tab, on_block(tab, "C", share), 500ms)
    expect drawn_word(tab) == "FBCADE" and tab.is_disabled("Undo")
  }

  press_with_finger(tab, on_block(tab, "C", 0.1), 0ms)
  expect drawn_word(tab) == "FBcADE"
}

test "a finger that rests at either end of each block of the widest arch changes nothing" {
  set_time_limit(120s)
  tab = open_at(8, "IdFaEBHCG", screen: window(390, 844))
  stop_sliding(tab)
  for letter in "ABCDEFGHI".chars {
    for share in [0.1, 0.9] {
      press_with_finger(tab, on_block(tab, "{letter}", share), 500ms)
      expect drawn_word(tab) == "IdFaEBHCG" and tab.is_disabled("Undo")
    }
  }
}

test "a click that slips 6 px doesn't move a block, and a drag does" {
  tab = open_at(2, "FBCADE")
  stop_sliding(tab)
  start = on_block(tab, "C", 0.05)
  drag_with_mouse(tab, start, [start + Spot { x: 6.0 }])
  expect drawn_word(tab) == "FBCADE" and tab.is_disabled("Undo")
  drag_with_mouse(tab, on_block(tab, "A", 0.5), [on_block(tab, "F", 0.5)])
  expect drawn_word(tab) == "AFBCDE"
  tab.click("Undo")
  expect drawn_word(tab) == "FBCADE"
}

// A finger rests before it moves, so that it lifts the block and doesn't scroll.
fn carry(tab: BrowserTab, by_finger: Bool, from: Spot, through: [Spot]) {
  if not by_finger { return drag_with_mouse(tab, from, through) }
  tab.finger_down(css("html"), from.x, from.y)
  wait(500ms)
  for at in through { tab.finger_move(css("html"), at.x, at.y) }
  tab.finger_up()
}

// The picture is at its smallest on a phone on its side, where 6 px is much of a block.
test "a block that's put down within 6 px of where it was picked up changes nothing" {
  set_time_limit(120s)
  screen = each(window(1280, 800), window(390, 844), window(568, 320))
  var rng = random.new(screen.width)
  for number in [2, 5, 8] {
    word = charted.crevasses[number - 1].guide
    tab = open_at(number, word, screen: screen)
    stop_sliding(tab)
    for _ in 0..8 {
      var letters = word.upper_ascii().chars.list().map(it => "{it}")
      rng.shuffle(edit letters)
      share = [0.04, 0.96, 0.04 + 0.92 * rng.float()][rng.below(3)]
      start = on_block(tab, letters[0], share)
      end = start + Spot { x: [6.0, 6.0 * rng.float()][rng.below(2)] }.turned(360.0 * rng.float())

      // A mouse that hardly moves has clicked, so it always goes to another block first.
      by_finger = rng.chance(0.5)
      away = on_block(tab, letters[1], 0.5)
      carry(tab, by_finger, start, if by_finger and rng.chance(0.5) { [end] } else { [away, end] })
      expect drawn_word(tab) == word and tab.is_disabled("Undo")
    }

    tab.close()
  }
}

test "a block that's put down where it was picked up doesn't change another tab's arch either" {
  tab = open_at(2, "FBCADE")
  stop_sliding(tab)
  start = on_block(tab, "C", 0.5)
  tab.finger_down(css("html"), start.x, start.y)
  wait(500ms)
  word = each("CFBADE", "FB")
  lay_from_another_tab(tab, 2, word)
  tab.finger_up()
  expect drawn_word(tab) == word and tab.is_disabled("Undo")
}
