fn read_xyz(texts: [Str]) -> Rules { read(["x", "y", "z"], texts) }

test "a pair can have only one rule, though it may be repeated" {
  expect read_xyz(["[y, x] = 1", "x*y = y*x - 1"]) == read_xyz(["[y, x] = 1"])
  expect read_xyz(["[y, x] = 1", "[x, y] = 1"]) fails :second_rule("[x, y] = 1")
  expect read_xyz(["[y, x] = 0", "[y, x] = 1"]) fails :second_rule("[y, x] = 1")
}

test "a square can have only one rule, though it may be repeated in other words" {
  text = each("y*y = 1", "y*y + y*y = 2", "-y^2/3 = -1/3", "(y + 1)*(y - 1) + 1 = 1")
  expect read_xyz([text, "y^2 = 1"]) == read_xyz([text])
  expect read_xyz([text, "y^2 = -1"]) fails :second_rule("y^2 = -1")
}

test "names have to be readable, and different" {
  expect read(["x", "a b"], []) fails :bad_name("a b")
  expect read(["x", "y", "x"], []) fails :repeated_name("x")
}
