// The crevasses that were made by hand, in the order that they teach the game.
import ./arch { Pose, Wedge }
import ./crevasse { Crevasse }
import ./crossing { Party }

pub const usual_party = Party { kilograms: [70, 90, 80], rope: 1500 }

// Each pair is a length in centimeters and an angle in degrees.
fn sawn(sizes: [(Int, Int)]) -> List<Wedge> {
  sizes.map(((centimeters, angle)) => Wedge { length: 10 * centimeters, angle })
}

pub const crevasses: List<Crevasse> = [
  Crevasse {
    name: "The Doorstep",
    story: "Chain wedges into an arch that ends in the ring. Somebody has made a start.",
    pile: sawn([(110, 35), (120, 25), (90, 20), (90, 10), (80, 20)]),
    thickness: 400,
    heading: 55,
    seat: Pose { x: 4350.0, y: 300.0, heading: -55 },
    party: usual_party,
    guide: "CDABE",
    opening: "CDA",
  },
  Crevasse {
    name: "Thin Morning",
    story: "Thinner blocks. The same six can hold or fold, by their order.",
    pile: sawn([(60, 40), (100, 20), (130, 30), (80, 5), (120, 25), (90, 10)]),
    thickness: 300,
    heading: 65,
    seat: Pose { x: 4450.0, y: 250.0, heading: -65 },
    party: usual_party,
    guide: "FBCADE",
  },
  Crevasse {
    name: "Wrong Way Up",
    story: "These wedges bend too much. At least one has to go in upside down.",
    pile: sawn([(110, 15), (80, 20), (90, 40), (110, 30), (60, 15), (70, 40)]),
    thickness: 340,
    heading: 50,
    seat: Pose { x: 4950.0, y: -300.0, heading: -50 },
    party: usual_party,
    guide: "FeCaDB",
  },
  Crevasse {
    name: "The High Lip",
    story: "The far ledge is higher, and there are more wedges than you need.",
    pile: sawn([(70, 15), (80, 5), (80, 35), (120, 10), (70, 30), (130, 25), (90, 20), (100, 5)]),
    thickness: 300,
    heading: 65,
    seat: Pose { x: 5150.0, y: 1100.0, heading: -40 },
    party: usual_party,
    guide: "CdEBFG",
  },
  Crevasse {
    name: "Short Rope",
    story: "Most of the rope is gone, so all three will cross in a huddle.",
    pile: sawn([(110, 15), (100, 10), (120, 20), (70, 5), (60, 40), (70, 40), (70, 10), (110, 20)]),
    thickness: 340,
    heading: 60,
    seat: Pose { x: 5050.0, y: 0.0, heading: -60 },
    party: Party { ..usual_party, rope: 600 },
    guide: "EBCdAF",
  },
  Crevasse {
    name: "The Drop",
    story: "A long way down to the far ledge, on the thinnest snow yet.",
    pile: sawn([(60, 40), (60, 20), (70, 30), (120, 25), (90, 40), (90, 10), (70, 10), (70, 15)]),
    thickness: 280,
    heading: 35,
    seat: Pose { x: 5250.0, y: -1350.0, heading: -65 },
    party: usual_party,
    guide: "BFDgChE",
  },
  Crevasse {
    name: "Heavy Packs",
    story: "They’re carrying the whole camp, and weigh about as much as the arch.",
    pile: sawn([
      (70, 15), (120, 30), (110, 5), (80, 15), (60, 20), (110, 10), (90, 40), (60, 5), (120, 20),
    ]),
    thickness: 320,
    heading: 60,
    seat: Pose { x: 5650.0, y: 50.0, heading: -55 },
    party: Party { kilograms: [100, 150, 120], rope: 1200 },
    guide: "GcBHFDE",
  },
  Crevasse {
    name: "The Bergschrund",
    story: "Seven meters of blue air lie between the party and the summit.",
    pile: sawn([
      (110, 5), (70, 15), (90, 5), (60, 30), (100, 20), (80, 35), (90, 35), (120, 5), (80, 40),
    ]),
    thickness: 320,
    heading: 60,
    seat: Pose { x: 7100.0, y: 350.0, heading: -60 },
    party: usual_party,
    guide: "IdFaEBHCG",
  },
]
