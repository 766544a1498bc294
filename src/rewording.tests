test "a length is reworded in its own style" {
  expect reworded("Three quiet nights", 4) == "Four quiet nights"
  expect reworded("3-night", 4) == "4-night"
  expect reworded("three weeks", 22) == "twenty-two nights"
  expect reworded("a couple of nights", 1) == "one night"
  expect reworded(each("overnight", "the night", "a night"), 2) == "two nights"
  expect reworded("An extra quiet night", 2) == "Two extra quiet nights"
  expect reworded("Another night", 2) == "Another two nights"
}
