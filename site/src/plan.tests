import test_tabs { BrowserTab, css, open_tab, wait }
import ./helpers { block, cross, drawn_word, open_journal, send, weights }

with test_tabs

test "a card that's held while the party moves on isn't laid at the next crevasse" {
  tab = open_tab("/")
  cross(tab, "CDABE")
  tab.press_in("Move wedge C", "space")
  tab.press("s")
  tab.press("space")
  expect tab.texts(css("header h2")) == ["2 Thin Morning"] and drawn_word(tab) == ""
}

type Grasp = card_by_keys | card_by_handle | card_by_mouse | block_by_mouse | block_not_yet_moved
type Exit = next_crevasse | route

// Takes hold of wedge A, and leaves it where it is in the order.
fn take_hold(tab: BrowserTab, grasp: Grasp) {
  match grasp {
    :card_by_keys => tab.press_in("Move wedge A", "space")
    :card_by_handle => tab.click("Move wedge A")
    :card_by_mouse | :block_by_mouse | :block_not_yet_moved => {
      target = if grasp == :card_by_mouse { Text("Flip A") } else { block("A") }
      box = tab.bounding_box(target)
      tab.hover(target)
      tab.pointer_down()
      if grasp != :block_not_yet_moved {
        tab.point_at(css("html"), box.x + box.width / 2.0 + 12.0, box.y + box.height / 2.0)
      }
    }
  }

  wait(300ms)
}

// Moves whatever is still held, and puts it down.
fn put_down(tab: BrowserTab, grasp: Grasp) {
  if grasp is :card_by_keys | :card_by_handle {
    for key in ["left", "space"] { tab.press(key) }
  } else {
    tab.point_at(css("html"), 60.0, 630.0)
    wait(300ms)
    tab.pointer_up()
  }
}

test "however a wedge is held and the crevasse is left, the next one's arch is as it was saved" {
  set_time_limit(120s)
  (grasp, exit) = (each(Grasp.all), each(Exit.all))
  tab = open_journal(`{"arches":[[1,"CDABE"],[2,"FBCa"]]}`)
  send(tab)
  take_hold(tab, grasp)
  match exit {
    :next_crevasse => tab.press("s")
    :route => {
      tab.press("r")
      tab.press_in(css("#stop-2"), "enter")
    }
  }

  expect tab.texts(css("header h2")) == ["2 Thin Morning"] and drawn_word(tab) == "FBCa"
  put_down(tab, grasp)
  expect drawn_word(tab) == "FBCa" and tab.is_disabled("Undo")

  // The next drag works as usual.
  tab.drag("Flip F", "Flip B")
  expect drawn_word(tab) == "BFCa"
}

test "a swap leaves a wedge in hand, and putting that down leaves the leader" {
  tab = open_tab("/")
  tab.press_in("Move wedge C", "space")
  for key in ["right", "l", "space"] { tab.press(key) }
  expect (drawn_word(tab), weights(tab)) == ("DCA", "90, 80 and 70")
  tab.click("Undo")
  expect (drawn_word(tab), weights(tab)) == ("CDA", "90, 80 and 70")
}
