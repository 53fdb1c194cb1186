// Checks the limit on how many pieces a read lists.
import ../cells { Piece, Row }
import ./helpers { highest }

// A row with "zero" in each of `size` cells from offset 0.
fn zeroed(size: Int) -> Row<Text> {
  var row = Row<Text>.new()
  row.fill(0, size, "zero")
  row
}

// The pieces that a read lists. It fails if the read does.
fn listed(row: Row<Text>, offset: Int, size: Int) -> List<Piece<Text>> {
  :pieces(pieces) = take row.read(offset, size) else panic("that range isn't one value")
  pieces
}

// Describes a piece and where it is, as in "zero at 0" or "gap(2) at 1".
fn with_offset(piece: Piece<Text>) -> Text {
  if piece.fragment is none { return "gap({piece.size}) at {piece.offset}" }
  "{piece.whole() else "part"} at {piece.offset}"
}

test "a read of a whole zeroed heap is refused, and the heap can still be used" {
  size = 1 << 30
  row = zeroed(size)
  expect row.read(0, size) fails :too_many_pieces(0, size)
  expect row.read(5, 1) is :whole(value) and value == "zero"

  first = try row.first_piece(0, size)
  expect with_offset(first) == "zero at 0" and first.size == 1
}

test "a read lists 4,194,304 pieces, and refuses one more" {
  row = zeroed(1 << 30)
  expect cells.max_pieces == 4_194_304
  expect listed(row, 0, 4_194_304).size == 4_194_304
  expect row.read(0, 4_194_305) fails :too_many_pieces(0, 4_194_305)
}

test "a gap counts as a piece" {
  row = zeroed(1 << 30)
  pieces = listed(row, -1, 4_194_304)
  expect pieces.size == 4_194_304 and with_offset(pieces[0]) == "gap(1) at -1"
  expect row.read(-1, 4_194_305) fails :too_many_pieces(-1, 4_194_305)
}

test "a repetition counts as a piece, even if it's cut short" {
  var row = Row<Text>.new()
  row.fill(0, 1 << 40, "word", width: 8)
  expect listed(row, 0, 33_554_432).size == 4_194_304
  expect row.read(4, 33_554_432) fails :too_many_pieces(4, 33_554_432)
}

test "a huge range with few pieces can be read" {
  var row = Row<Text>.new()
  width = 1 << 62
  row.write(0, width, "big")
  expect row.read(0, width) is :whole(value) and value == "big"
  expect listed(row, -1, highest).map(with_offset)
    == ["gap(1) at -1", "big at 0", "gap({width - 2}) at {width}"]
}

test "a bad range gets its own error, however many pieces it has" {
  row = zeroed(highest)
  expect row.read(1, highest) fails :too_many_pieces(1, highest)
  expect row.read(2, highest) fails :past_end(2, highest)
  expect row.read(0, -1) fails :negative_size(-1)
}

test "a range that's too long to read can be copied and erased" {
  size = 1 << 30
  target = 1 << 31
  var row = zeroed(size)
  row.copy_range(source: 0, target, size)
  row.erase(1, 1_073_741_822)
  expect listed(row, 0, size).map(with_offset)
    == ["zero at 0", "gap(1073741822) at 1", "zero at 1073741823"]
  expect row.read(target, size) fails :too_many_pieces(target, size)
}
