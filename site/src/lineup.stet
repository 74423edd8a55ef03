// Who walks where on the rope. A climber is known by their place in the order that a crevasse
// starts with, so that order has climber 0 in front.

pub type Leader = Int where 0 <= it <= 2

// The climbers from the front of the rope to the back.
pub fn behind(leader: Leader) -> [Int; 3] {
  claim result[0] == leader
  claim if leader == 0 { result == [0, 1, 2] }

  // Nobody is left behind, and nobody crosses twice.
  claim every climber in 0..3 { result.count(it => it == climber) == 1 }

  [leader, (leader + 1) % 3, (leader + 2) % 3]
}

pub fn after_swap(leader: Leader) -> Leader {
  // The leader goes to the back, and the other two move up.
  claim behind(result) == [behind(leader)[1], behind(leader)[2], leader]

  (leader + 1) % 3
}
