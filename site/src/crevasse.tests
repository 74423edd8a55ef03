import ./arch { Pose, Wedge }
import ./crossing { Party }

// The first wedge alone ends 1 m from the origin, on the level, and heading down by 15°.
fn with_seat(x: F64, y: F64, heading: Int) -> Crevasse {
  Crevasse {
    name: "",
    story: "",
    pile: [Wedge { length: 1000, angle: 30 }],
    thickness: 400,
    heading: 15,
    seat: Pose { x, y, heading },
    party: Party { kilograms: [70, 90, 80], rope: 1500 },
    guide: "A",
  }
}

fn fit_of(crevasse: Crevasse, word: Str) -> Fit {
  crevasse.fit(crevasse.build(crevasse.layout_of(word)))
}

test "an arch lands within 25 cm of the seat, and no farther" {
  expect fit_of(with_seat(1150.0, 200.0, -15), "A")
    == Fit { bend: 30, gap: 250, is_square: true, is_near: true, lands: true }
  expect fit_of(with_seat(749.0, 0.0, -15), "A")
    == Fit { bend: 30, gap: 260, is_square: true, is_near: false, lands: false }
}

test "an arch that meets the seat at a slant doesn't land, and can't be crossed" {
  crevasse = with_seat(1000.0, 0.0, -20)
  expect fit_of(crevasse, "A")
    == Fit { bend: 30, gap: 0, is_square: false, is_near: true, lands: false }
  expect crevasse.cross(crevasse.layout_of("A")) is none
}

expect not fit_of(with_seat(0.0, 0.0, 15), "").lands

fn weights_behind(leader: Leader) -> [Int; 3] {
  with_seat(0.0, 0.0, 0).led_by(leader).party.kilograms
}

test weights_behind {
  0 => [70, 90, 80]
  1 => [90, 80, 70]
  2 => [80, 70, 90]
}
