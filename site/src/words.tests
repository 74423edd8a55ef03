import ./charted

// What's said of the first crevasse's own arch, when the far ledge is moved or turned.
fn advice_with_seat(x: F64, y: F64, heading: Int) -> Text {
  moved = Crevasse { ..charted.crevasses[0], seat: arch.Pose { x, y, heading } }
  built = moved.build(moved.layout_of("CDABE"))
  advice(moved, built, moved.fit(built))
}

expect advice_with_seat(4350.0, 300.0, -45) == "It reaches, but it bends 10° too much to lie flat."
expect advice_with_seat(4350.0, 300.0, -60) == "It reaches, but it needs 5° more bend to lie flat."
expect advice_with_seat(3500.0, 300.0, -55) == "It runs past the ring."
expect advice_with_seat(4350.0, -900.0, -45) == "It ends above the ring."
expect advice_with_seat(4350.0, 1200.0, -45) == "It ends below the ring."

fn advised(word: Str, id: Int, deed: changes.Deed) -> Text {
  change(Change { id, deed }, Layout.from_word(word, 6))
}

test advised {
  "FEADCB", 1, :put(2) => "Move B between E and A"
  "BfEA", 1, :put(1)   => "Move B between F and E"
  "BEA", 1, :put(2)    => "Move B to the end"
  "EAb", 1, :put(0)    => "Move B to the start"
  "", 0, :put(0)       => "Add A at the start"
  "FB", 0, :put(1)     => "Add A between F and B"
  "FB", 0, :put(2)     => "Add A at the end"
  "Fb", 1, :flip       => "Flip B"
  "FB", 5, :take_out   => "Take out F"
}
