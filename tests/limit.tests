// Checks the limit on how many pieces a read lists.
import ../cells { Row }

// A row with "zero" in each of `size` cells from offset 0.
fn zeroed(size: Int) -> Row<Text> {
  var row = Row<Text>.new()
  row.fill(0, size, "zero")
  row
}

// How many pieces a read lists. It fails if the read does.
fn count_listed(row: Row<Text>, offset: Int, size: Int) -> Int {
  :pieces(pieces) = row.read(offset, size) else panic("that range isn't one value")
  pieces.size
}

test "a read lists 4,194,304 pieces, and refuses one more" {
  row = zeroed(1 << 30)
  expect count_listed(row, 0, 4_194_304) == 4_194_304
  expect count_listed(row, 0, 4_194_305) fails
}
