// Dragging a card or a block, by a mouse, a finger or the keys.
import random
import test_tabs { BrowserTab, css, open_tab, wait }
import ./charted
import ./helpers {
  all_stored, bend, block, cross, drawn_word, lay, lay_from_another_tab, middle_of, open_at,
  open_journal, phone, pile, saved, send, transform, travel, weights, window,
}
import ./spot { Spot }

with test_tabs

// A finger has to rest before it moves, or it scrolls the page and lifts nothing.
type Pointer = mouse | finger | hasty_finger

// Presses at one point of the window and moves through the others. It keeps hold until `put_down`.
fn carry(tab: BrowserTab, pointer: Pointer, from: Spot, through: [Spot] = []) {
  if pointer == :mouse {
    tab.point_at(css("html"), from.x, from.y)
    tab.pointer_down()
    for at in through { tab.point_at(css("html"), at.x, at.y) }
  } else {
    tab.finger_down(css("html"), from.x, from.y)
    if pointer == :finger { wait(500ms) }
    for at in through { tab.finger_move(css("html"), at.x, at.y) }
  }
}

// The same from the middle of one element to the middle of another, with time for things to slide.
fn carry_over(tab: BrowserTab, pointer: Pointer, from: Str, to: Str) {
  carry(tab, pointer, middle(tab, from), through: [middle(tab, to)])
  wait(1s)
}

fn put_down(tab: BrowserTab, pointer: Pointer) {
  if pointer == :mouse { tab.pointer_up() } else { tab.finger_up() }
}

fn middle(tab: BrowserTab, target: Str) -> Spot { middle_of(tab.bounding_box(target)) }

// The arch's row of cards, which doesn't follow a block that's dragged in the picture.
fn cards(tab: BrowserTab) -> Text { tab.texts(css(".arch-row text")).join("") }

// Moving a wedge

test "cards are dragged along the arch, into it and out of it" {
  tab = open_tab("/")
  tab.click("Flip C")
  tab.drag("Flip C", "Flip A")
  expect drawn_word(tab) == "DAc"
  tab.drag("Add E", "Flip D")
  expect (drawn_word(tab), pile(tab)) == ("EDAc", "B")
  tab.drag("Flip A", "Add B")
  expect (drawn_word(tab), pile(tab)) == ("EDc", "AB")
}

test "a move by the keys shows in the picture, and Escape takes it back" {
  tab = open_tab("/")
  tab.press_in("Move wedge C", "space")
  tab.press("right")
  expect drawn_word(tab) == "DCA"
  tab.press("escape")
  expect drawn_word(tab) == "CDA"
}

test "a card that's taken to the pile by the keys leaves the picture, and is saved only at the drop" {
  tab = open_tab("/")
  before = all_stored(tab)
  tab.press_in("Move wedge D", "space")
  tab.press("down")
  expect (drawn_word(tab), bend(tab)) == ("CA", "55°") and all_stored(tab) == before
  tab.press("escape")
  expect (drawn_word(tab), bend(tab)) == ("CDA", "65°") and tab.is_disabled("Undo")

  tab.press_in("Move wedge D", "space")
  for key in ["down", "space"] { tab.press(key) }
  expect (drawn_word(tab), pile(tab), saved(tab).arches[1]) == ("CA", "BDE", "CA")
}

test "a block in the picture is flipped by a click, and moved by a drag that doesn't flip it" {
  tab = open_tab("/")
  tab.drag(block("C"), block("A"))
  expect drawn_word(tab) == "DAC" and cards(tab) == "DAC"
  wait(1s)
  tab.click(block("A"))
  expect drawn_word(tab) == "DaC"
}

test "a drag in the picture shows the new arch, and Escape puts the old one back" {
  tab = open_tab("/")
  carry_over(tab, :mouse, block("A"), block("C"))
  expect drawn_word(tab) == "ACD" and cards(tab) == "CDA"
  tab.press("escape")
  put_down(tab, :mouse)
  expect drawn_word(tab) == "CDA"
}

test "a block that has slid under the pointer isn't flipped by the drop" {
  tab = open_tab("/")
  carry_over(tab, :mouse, block("A"), block("C"))
  put_down(tab, :mouse)
  expect drawn_word(tab) == "ACD" and cards(tab) == "ACD"
}

// By finger, on a phone

test "a finger drags a block in the picture, and lifting it makes one change that flips nothing" {
  tab = open_at(1, "CDA", screen: phone(390, 800))
  carry_over(tab, :finger, block("A"), block("C"))
  expect (drawn_word(tab), cards(tab)) == ("ACD", "CDA")
  put_down(tab, :finger)
  expect (drawn_word(tab), cards(tab)) == ("ACD", "ACD")
  wait(1s)
  tab.tap(block("D"))
  expect drawn_word(tab) == "ACd"
  tab.tap("Undo")
  tab.tap("Undo")
  expect drawn_word(tab) == "CDA" and tab.is_disabled("Undo")
}

test "a finger drags cards along the arch, into it and out of it" {
  tab = open_at(1, "CDA", screen: phone(390, 800))
  for (from, to, word, spare) in [
    ("Flip C", "Flip A", "DAC", "BE"),
    ("Add E", "Flip D", "EDAC", "B"),
    ("Flip A", "Add B", "EDC", "AB"),
  ] {
    carry_over(tab, :finger, from, to)
    put_down(tab, :finger)
    wait(1s)
    expect (drawn_word(tab), cards(tab), pile(tab)) == (word, word, spare)
  }
}

test "a finger that doesn't rest first is scrolling, and changes nothing" {
  tab = open_at(1, "CDA", screen: phone(390, 800))
  (from, to) = each((block("A"), block("C")), ("Flip A", "Flip C"))
  carry_over(tab, :hasty_finger, from, to)
  put_down(tab, :hasty_finger)
  expect drawn_word(tab) == "CDA" and tab.is_disabled("Undo")
}

test "a touch that's interrupted puts the arch back, and the next one works" {
  tab = open_at(1, "CDA", screen: phone(390, 800))
  (from, to) = each((block("A"), block("C")), ("Flip A", "Flip C"))
  carry_over(tab, :finger, from, to)
  expect drawn_word(tab) == "ACD"
  tab.cancel_touch()
  wait(1s)
  expect drawn_word(tab) == "CDA" and tab.is_disabled("Undo")
  carry_over(tab, :finger, from, to)
  put_down(tab, :finger)
  expect (drawn_word(tab), cards(tab)) == ("ACD", "ACD")
}

test "a second finger on another block doesn't upset a drag" {
  tab = open_at(1, "CDA", screen: phone(390, 800))
  goal = middle(tab, block("C"))
  carry_over(tab, :finger, block("A"), block("D"))
  expect drawn_word(tab) == "CAD"
  other = tab.bounding_box(block("D"))
  tab.finger_down(block("D"), other.width / 2.0, other.height / 2.0, finger: 2)
  tab.finger_move(css("html"), goal.x, goal.y)
  put_down(tab, :finger)
  tab.finger_up(finger: 2)
  expect (drawn_word(tab), cards(tab)) == ("ACD", "ACD")
}

// Putting a block down where it was picked up

// With reduced motion the blocks don't slide, so there's no need to wait for them.
fn stop_sliding(tab: BrowserTab) {
  tab.set_reduced_motion(true)
  tab.set_frame_rate(10)
}

// The point of the window that's this share of a block's length from its near end.
fn on_block(tab: BrowserTab, letter: Str, share: F64) -> Spot {
  place = charted.crevasses[saved(tab).at - 1]
  wedge = place.pile[Int(letter[0] - 'A')]
  degrees = transform(tab, block(letter))[2]

  // The face's box is that of a rectangle, which has been turned and scaled.
  box = tab.bounding_box(css(".world > .block:nth-child({rank(tab, letter)} of .block) .face"))
  corner = spot.outline(wedge, place.thickness)[1]
  width = 2.0 * max(corner.turned(degrees).x.abs(), corner.turned(-degrees).x.abs())
  along = Spot { x: (share - 0.5) * F64(wedge.length) / 10.0 * box.width / width }
  middle_of(box) + along.turned(degrees)
}

fn rank(tab: BrowserTab, letter: Str) -> Int {
  1 + (drawn_word(tab).upper_ascii().find(letter[0]) else panic("{letter} isn't laid"))
}

test "a finger that rests near a block's end changes nothing, and a tap there flips it" {
  tab = open_at(2, "FBCADE", screen: window(390, 844))
  stop_sliding(tab)
  for share in [0.1, 0.9] {
    carry(tab, :finger, on_block(tab, "C", share))
    put_down(tab, :finger)
    expect drawn_word(tab) == "FBCADE" and tab.is_disabled("Undo")
  }

  carry(tab, :hasty_finger, on_block(tab, "C", 0.1))
  put_down(tab, :hasty_finger)
  expect drawn_word(tab) == "FBcADE"
}

test "a finger that rests at either end of each block of the widest arch changes nothing" {
  set_time_limit(120s)
  tab = open_at(8, "IdFaEBHCG", screen: window(390, 844))
  stop_sliding(tab)
  for letter in "ABCDEFGHI".chars {
    for share in [0.1, 0.9] {
      carry(tab, :finger, on_block(tab, "{letter}", share))
      put_down(tab, :finger)
      expect drawn_word(tab) == "IdFaEBHCG" and tab.is_disabled("Undo")
    }
  }
}

test "a click that slips 6 px doesn't move a block, and a drag does" {
  tab = open_at(2, "FBCADE")
  stop_sliding(tab)
  start = on_block(tab, "C", 0.05)
  carry(tab, :mouse, start, through: [start + Spot { x: 6.0 }])
  put_down(tab, :mouse)
  expect drawn_word(tab) == "FBCADE" and tab.is_disabled("Undo")
  carry(tab, :mouse, on_block(tab, "A", 0.5), through: [on_block(tab, "F", 0.5)])
  put_down(tab, :mouse)
  expect drawn_word(tab) == "AFBCDE"
  tab.click("Undo")
  expect drawn_word(tab) == "FBCADE"
}

// The picture is at its smallest on a phone on its side, where 6 px is much of a block.
test "a block that's put down within 6 px of where it was picked up changes nothing" {
  set_time_limit(120s)
  screen = each(window(1280, 800), window(390, 844), window(568, 320))
  var rng = random.new(screen.width)
  for number in [2, 5, 8] {
    word = charted.crevasses[number - 1].guide
    tab = open_at(number, word, screen: screen)
    stop_sliding(tab)
    for _ in 0..8 {
      var letters = word.upper_ascii().chars.list().map(it => "{it}")
      rng.shuffle(edit letters)
      share = [0.04, 0.96, 0.04 + 0.92 * rng.float()][rng.below(3)]
      start = on_block(tab, letters[0], share)
      end = start + Spot { x: [6.0, 6.0 * rng.float()][rng.below(2)] }.turned(360.0 * rng.float())

      // A mouse that hardly moves has clicked, so it always goes to another block first.
      pointer: Pointer = if rng.chance(0.5) { :finger } else { :mouse }
      away = on_block(tab, letters[1], 0.5)
      stays_near = pointer == :finger and rng.chance(0.5)
      carry(tab, pointer, start, through: if stays_near { [end] } else { [away, end] })
      put_down(tab, pointer)
      expect drawn_word(tab) == word and tab.is_disabled("Undo")
    }

    tab.close()
  }
}

test "a block that's put down where it was picked up doesn't change another tab's arch either" {
  tab = open_at(2, "FBCADE")
  stop_sliding(tab)
  carry(tab, :finger, on_block(tab, "C", 0.5))
  word = each("CFBADE", "FB")
  lay_from_another_tab(tab, 2, word)
  put_down(tab, :finger)
  expect drawn_word(tab) == word and tab.is_disabled("Undo")
}

// What the rest of the page does while a wedge is in hand

test "the view pulls back for a tall arch, and its blocks can still be dragged" {
  tab = open_tab("/")
  travel(tab, 5)
  lay(tab, "HgDFCEAb")
  wait(1s)
  expect tab.bounding_boxes(css(".world > .block")).all(box => box.y > 100.0)
  carry_over(tab, :mouse, block("C"), block("D"))
  put_down(tab, :mouse)
  expect drawn_word(tab) == "HgCDFEAb"
}

test "the blocks of an arch that dives can be dragged, and the view holds still meanwhile" {
  tab = open_tab("/")
  travel(tab, 8)
  lay(tab, "IGFDEBHCA")
  wait(1s)
  ring = tab.bounding_box(css(".ring"))
  carry_over(tab, :mouse, block("A"), block("I"))
  expect tab.bounding_box(css(".ring")) == ring
  put_down(tab, :mouse)
  expect drawn_word(tab) == "AIGFDEBHC"
}

test "a collapse isn't shown on the other arch that a drag would make" {
  tab = open_tab("/")
  travel(tab, 2)
  cross(tab, "FEADCB")
  tab.press_in("Move wedge F", "space")
  tab.press("right")
  expect tab.count(css(".hinge")) == 0 and tab.is_disabled("Send the climbers")
  tab.press("escape")
  expect tab.count(css(".hinge")) == 4
}

test "a card that's held while the party moves on isn't laid at the next crevasse" {
  tab = open_tab("/")
  cross(tab, "CDABE")
  tab.press_in("Move wedge C", "space")
  tab.press("s")
  tab.press("space")
  expect tab.texts(css("header h2")) == ["2 Thin Morning"] and drawn_word(tab) == ""
}

type Grasp = card_by_keys | card_by_handle | card_by_mouse | block_by_mouse | block_not_yet_moved
type Exit = next_crevasse | route

// Takes hold of wedge A, and leaves it where it is in the order.
fn take_hold(tab: BrowserTab, grasp: Grasp) {
  match grasp {
    :card_by_keys => tab.press_in("Move wedge A", "space")
    :card_by_handle => tab.click("Move wedge A")
    :card_by_mouse | :block_by_mouse | :block_not_yet_moved => {
      target = if grasp == :card_by_mouse { Text("Flip A") } else { block("A") }
      start = middle(tab, target)
      moves: List<Spot> = if grasp == :block_not_yet_moved {
        []
      } else {
        [start + Spot { x: 12.0 }]
      }

      carry(tab, :mouse, start, through: moves)
    }
  }

  wait(300ms)
}

// Moves whatever is still held, and puts it down.
fn move_and_put_down(tab: BrowserTab, grasp: Grasp) {
  if grasp is :card_by_keys | :card_by_handle {
    for key in ["left", "space"] { tab.press(key) }
  } else {
    tab.point_at(css("html"), 60.0, 630.0)
    wait(300ms)
    put_down(tab, :mouse)
  }
}

test "however a wedge is held and the crevasse is left, the next one's arch is as it was saved" {
  set_time_limit(120s)
  (grasp, exit) = (each(Grasp.all), each(Exit.all))
  tab = open_journal(`{"arches":[[1,"CDABE"],[2,"FBCa"]]}`)
  send(tab)
  take_hold(tab, grasp)
  match exit {
    :next_crevasse => tab.press("s")
    :route => {
      tab.press("r")
      tab.press_in(css("#stop-2"), "enter")
    }
  }

  expect tab.texts(css("header h2")) == ["2 Thin Morning"] and drawn_word(tab) == "FBCa"
  move_and_put_down(tab, grasp)
  expect drawn_word(tab) == "FBCa" and tab.is_disabled("Undo")

  // The next drag works as usual.
  tab.drag("Flip F", "Flip B")
  expect drawn_word(tab) == "BFCa"
}

test "a swap leaves a wedge in hand, and putting that down leaves the leader" {
  tab = open_tab("/")
  tab.press_in("Move wedge C", "space")
  for key in ["right", "l", "space"] { tab.press(key) }
  expect (drawn_word(tab), weights(tab)) == ("DCA", "90, 80 and 70")
  tab.click("Undo")
  expect (drawn_word(tab), weights(tab)) == ("CDA", "90, 80 and 70")
}
