// Lists each run's first cell, last cell and position.
fn layout(runs: Runs<Text>) -> List<(Int, Int, Int)> {
  runs.by_last.values().map(run => (run.first, run.last, run.position))
}

test "erasing the middle of a run leaves both of its ends" {
  var runs = Runs<Text>.new()
  runs.fill(10, 17, "x", 8)
  runs.erase(12, 13)
  expect layout(runs) == [(10, 11, 0), (14, 17, 4)]
}

test "erasing across runs trims the outer ones and removes those between" {
  var runs = Runs<Text>.new()
  for number in 0..4 { runs.fill(number * 8, number * 8 + 7, "x", 8) }
  runs.erase(7, 24)
  expect layout(runs) == [(0, 6, 0), (25, 31, 1)]
}

test "a search finds a run only if it overlaps the range" {
  var runs = Runs<Text>.new()
  runs.fill(10, 17, "x", 8)
  expect runs.first_in(0, 9) is none and runs.first_in(18, 30) is none
  expect runs.first_in(0, 10)?.first == 10 and runs.first_in(17, 30)?.first == 10
}

test "a copy that fills a hole in a run leaves a single run" {
  var runs = Runs<Text>.new()
  runs.fill(0, 7, "x", 8)
  runs.copy_range(2, 3, 20)
  runs.erase(2, 3)
  runs.copy_range(20, 21, 2)
  expect layout(runs) == [(0, 7, 0), (20, 21, 2)]
}
