test "a write keeps its value and width, however often it's renumbered" {
  var numbering = Numbering<Text>.new()
  first = numbering.add(Frozen.of("x"), 8)
  second = numbering.add(first.shared_value, first.width)
  third = numbering.add(second.shared_value, second.width)
  expect [first, second, third].map(write => write.number) == [0, 1, 2]
  expect [first, second, third].all(write => write.stored() == "x" and write.width == 8)
}
