// The chart, and going back over a crossing with it.
import test_tabs { BrowserTab, css, open_tab, wait }
import ./charted
import ./helpers { cross, dot, feet, lay, travel }

with test_tabs

fn chart_heights(tab: BrowserTab) -> List<F64> {
  numbers = (tab.attribute(css(".curve"), "points") else "").split(' ').list()
  numbers.chunks(2).map(pair => pair[1].to_float() else panic("that isn't a number"))
}

test "at any step, the reading and the chart both give the line's distance from the edge" {
  tab = open_tab("/")
  travel(tab, 2)
  cross(tab, "FBCADE")
  second = charted.crevasses[1]
  joints = second.build(second.layout_of("FBCADE")).joints
  for step in [0, 23, 61, 130] {
    tab.type("Replay", "{step}")
    var nearest = 1000.0
    for i, joint in joints {
      drawn = dot(tab, i)
      nearest = min(
        nearest,
        min((drawn - spot.of(joint.top)).length(), (drawn - spot.of(joint.under)).length()),
      )
    }

    (reading, _) = tab.texts(css(".reading"))[0].cut(' ')
    expect (reading.to_float() else -1.0).is_near(10.0 * nearest, 1.0)
    expect chart_heights(tab)[step].is_near(44.0 * (1.0 - nearest / 15.0), 0.4)
  }

  tab.type("Replay", "153")
  expect tab.attribute(css(".cursor"), "d") == "M 300 0 V 44"

  // The near edge is at -13.6 cm, and the leader is on it at step 1.
  tab.type("Replay", "21")
  expect feet(tab, 0).x == 86.4
}

test "a collapse can be wound back, and can't be wound past" {
  tab = open_tab("/")
  travel(tab, 2)
  cross(tab, "FEADCB")
  last = tab.value("Replay")
  tab.type("Replay", "0")
  expect tab.attribute(css(".cursor"), "d") == "M 0 0 V 44"
  tab.type("Replay", "10")
  expect tab.count(css(".hinge")) == 0 and tab.is_visible("It hinged open")
  tab.type("Replay", "150")
  expect tab.value("Replay") == last and tab.texts(css(".reading")) == ["no line fits"]
  expect tab.count(css(".hinge")) == 4 and tab.count(css(".outline")) == 0
}

test "the chart shows only the steps that they've taken" {
  tab = open_tab("/")
  lay(tab, "CDABE")
  tab.click("Send the climbers")
  expect chart_heights(tab).size == 1 and tab.is_disabled("Replay")
  wait(1s)
  expect chart_heights(tab).size is 25..=30
}
