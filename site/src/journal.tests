test "two stars take two fifths of the guide's margin, and three take four fifths" {
  expect [0, 21, 22, 43, 44].map(margin => Int(score(margin, 54).stars)) == [1, 1, 2, 2, 3]
}
