import ./arch { Arch, Wedge }
import ./layout { Layout }

const pile: List<Wedge> = [
  Wedge { length: 1200, angle: 10 },
  Wedge { length: 1100, angle: 25 },
  Wedge { length: 1000, angle: 5 },
  Wedge { length: 700, angle: 25 },
  Wedge { length: 1300, angle: 30 },
  Wedge { length: 900, angle: 35 },
]

const party = Party { kilograms: [70, 90, 80], rope: 1500 }

fn crossed(word: Str) -> Crossing {
  Crossing(Arch(pile, Layout.from_word(word, 6), 300, 65), party)
}

// A separate program, which worked in floating point, gave 56.97 mm and 1.18 mm.
test "the same wedges can be safe, marginal or fatal, by their order" {
  expect crossed("DAEBCF").margin() is some(55..=57)
  expect crossed("DAECFB").margin() is some(0..=1)
  expect crossed("FCADEB").margin() is none
}

test "the walk starts and ends with nobody on the arch" {
  crossing = crossed("DAEBCF")
  (near, far) = (crossing.arch.near_edge(), crossing.arch.far_edge())
  expect party.at(crossing.arch, 0).all(climber => climber.x < near)
  expect party.at(crossing.arch, crossing.final_step())[2].x - far is 0..=49
  expect crossing.lines.first() == crossing.lines.last()
}

test "a crossing stops at the first step that has no line" {
  crossing = crossed("FCADEB")
  step = crossing.final_step()
  expect step > 0 and crossing.margins().size == step
  expect balance.judge(crossing.arch, party.at(crossing.arch, step - 1)) is :stands(_)
  expect balance.judge(crossing.arch, party.at(crossing.arch, step)) is :falls(_)
}

test "a chain that sags falls before anyone steps on it" {
  crossing = Crossing(Arch(pile, Layout.from_word("bedf", 6), 300, -55), party)
  expect crossing.collapse is not none and crossing.final_step() == 0
}
