import ./charted

test "a climber on the arch is drawn where the calculation puts their weight" {
  crevasse = charted.crevasses[2]
  built = crevasse.build(crevasse.layout_of(crevasse.guide))
  ground = built.joints.map(joint => spot.of(joint.top))
  for step in 0..=crevasse.party.last_step(built) {
    drawn = figures(ground, crevasse.party, F64(step))
    for i, load in crevasse.party.at(built, step) {
      if built.near_edge() <= load.x < built.far_edge() {
        expect drawn[i].feet.x.is_near(F64(load.x) / 10.0, 0.001)
      } else {
        expect block_under(ground, drawn[i].feet.x + 0.001) is none
      }
    }
  }
}

test "feet are on the ground, and the party waits in a huddle" {
  ground = [Spot { x: 0.0, y: 0.0 }, Spot { x: 100.0, y: -100.0 }, Spot { x: 300.0, y: 20.0 }]
  expect figures(ground, charted.usual_party, 41.0).map(it => it.feet.pair())
    == ["200 -40", "50 -50", "-48 0"]
  expect figures(ground, charted.usual_party, -run_up).map(it => it.feet.x)
    == [-25.0, -71.0, -117.0]
}
