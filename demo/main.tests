import system { FakeLog, FakeStdout }

test "the saved bytes repair the copy of the pointer" {
  var stdout = FakeStdout.new()
  code = with Console = edit stdout, Log = FakeLog.new() { main() }
  expect code == 0
  expect stdout.out.utf8_lossy().lines() == [
    "written: all of pointer",
    "overwritten: pointer[0..2], zero, zero, pointer[4..8]",
    "copied: pointer[0..2], zero, zero, pointer[4..8], 4 unwritten",
    "repaired: all of pointer",
    "erased: pointer[0..4], 4 unwritten",
  ]
}
