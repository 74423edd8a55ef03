fn after(word: Str, change: fn(edit Layout)) -> Text {
  var layout = Layout.from_word(word, 5)
  change(edit layout)
  layout.word()
}

expect after("CA", (edit it) => { it.add(Placed { id: 4 }) }) == "CAE"
expect after("Ca", (edit it) => { it.add(Placed { id: 0 }) }) == "Ca"
expect after("CAE", (edit it) => it.flip(0)) == "CaE"
expect after("CaE", (edit it) => it.flip(0)) == "CAE"
expect after("CaE", (edit it) => it.take_out(0)) == "CE"

test "a wedge that's moved stays the same way up, and the others keep their order" {
  expect after("cAEB", (edit it) => it.put(2, 2)) == "AEcB"
  expect after("CAEb", (edit it) => it.put(1, 0)) == "bCAE"
  expect after("CAE", (edit it) => it.put(3, 1)) == "CDAE"
  expect after("CAE", (edit it) => it.put(2, 99)) == "AEC"
}

test "a word can't use a wedge twice, or one that isn't in the pile" {
  layout = Layout.from_word("BbZ?éaBF", 5)
  expect layout.word() == "Ba"
  expect layout.spare() == [2, 3, 4]
}

test "a hint keeps what matches the goal, and lays one more" {
  hinted = ["", "B", "CAE", "CaB", "CaD", "CaDE"].map(
    word => Layout.from_word(word, 5).toward(Layout.from_word("CaD", 5)).word()
  )

  expect hinted == ["C", "C", "Ca", "CaD", "CaD", "CaD"]
}

type Id = Int where -1 <= it <= 5
type Step = put(Id, Id) | flip(Id) | take_out(Id)

test "no wedge is ever lost or doubled, and the word reads back" (steps: List<Step>) {
  var layout = Layout(5)
  for step in steps {
    match step {
      :put(id, position) => layout.put(id, position)
      :flip(id) => layout.flip(id)
      :take_out(id) => layout.take_out(id)
    }

    expect (layout.chain.map(placed => placed.id) + layout.spare()).sorted() == [0, 1, 2, 3, 4]
    expect Layout.from_word(layout.word(), 5) == layout
  }
}
