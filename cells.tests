import ./tests/helpers { Ticket, highest, lowest, shown_piece, shown_reading }

fn shown(row: Row<Text>, offset: Int, size: Int) -> Text { shown_reading(row.read(offset, size)) }

// A row whose cells 0 to 7 hold the value "a".
fn row_with_a() -> Row<Text> {
  var row = Row<Text>.new()
  row.write(0, 8, "a")
  row
}

test "a new row is one gap" { expect shown(Row<Text>.new(), -5, 100) == "gap(100)" }

test "a value is whole only when the range is exactly its cells" {
  row = row_with_a()
  expect shown(row, 0, 8) == "whole a"
  expect shown(row, 0, 7) == "a[0..7]"
  expect shown(row, 1, 8) == "a[1..8] gap(1)"
  expect shown(row, -1, 10) == "gap(1) a[0..8] gap(1)"
}

test "a piece of a longer range says whether it's a whole value" {
  var row = row_with_a()
  row.write(8, 4, "b")
  :pieces(pieces) = row.read(-2, 12) else panic("that range isn't one value")
  expect pieces.map(piece => piece.offset) == [-2, 0, 8]
  expect pieces[0].whole() is none and pieces[1].whole() == "a" and pieces[2].whole() is none
}

test "overwriting two cells leaves the fragments around them" {
  var row = row_with_a()
  row.write(2, 2, "b")
  expect shown(row, 0, 8) == "a[0..2] b[0..2] a[4..8]"
  expect shown(row, 2, 2) == "whole b"
}

test "an erased range is one gap with the gaps beside it" {
  var row = row_with_a()
  row.erase(6, 4)
  expect shown(row, 0, 12) == "a[0..6] gap(6)"
}

test "fragments of two writes of equal values don't make a whole" {
  var row = row_with_a()
  row.write(4, 8, "a")
  expect shown(row, 0, 8) == "a[0..4] a[0..4]"
}

test "fragments that come back together in order are whole again" {
  var row = row_with_a()
  row.copy_range(2, 100, 2)
  row.write(2, 2, "b")
  row.copy_range(0, 20, 8)
  expect shown(row, 20, 8) == "a[0..2] b[0..2] a[4..8]"

  row.copy_range(100, 22, 2)
  expect shown(row, 20, 8) == "whole a"
}

test "a value can be copied a cell at a time, in any order" {
  var row = row_with_a()
  for cell in [5, 0, 7, 2, 1, 6, 4] { row.copy_range(cell, 20 + cell, 1) }
  expect shown(row, 20, 8) == "a[0..3] gap(1) a[4..8]"

  row.copy_range(3, 23, 1)
  expect shown(row, 20, 8) == "whole a"
}

test "halves from two copies of a value are whole, even once the original is erased" {
  var row = Row<Text>.new()
  row.write(0, 8, "p")
  for target in [100, 200] { row.copy_range(0, target, 8) }
  row.erase(0, 8)
  row.copy_range(100, 300, 4)
  row.copy_range(204, 304, 4)
  expect shown(row, 300, 8) == "whole p"
}

test "a value's halves in the wrong order aren't whole" {
  var row = row_with_a()
  row.copy_range(0, 8, 4)
  expect shown(row, 4, 8) == "a[4..8] a[0..4]"
}

test "halves of two equal values aren't whole, even though they line up" {
  var row = row_with_a()
  row.write(8, 8, "a")
  row.copy_range(12, 4, 4)
  expect shown(row, 0, 8) == "a[0..4] a[4..8]"
}

test "an overlapping copy reads its source first" {
  var up = row_with_a(), down = row_with_a(), same = row_with_a()
  up.copy_range(0, 3, 8)
  expect shown(up, 0, 11) == "a[0..3] a[0..8]"
  down.copy_range(0, -3, 8)
  expect shown(down, -3, 11) == "a[0..8] a[5..8]"
  same.copy_range(2, 2, 4)
  expect shown(same, 0, 8) == "whole a"
}

test "copying a gap makes a gap" {
  var row = row_with_a()
  row.copy_range(7, 2, 3)
  expect shown(row, 0, 8) == "a[0..2] a[7..8] gap(2) a[5..8]"
}

test "a copy can go from one end of the row to the other" {
  var row = Row<Text>.new()
  row.write(lowest, 8, "a")
  row.copy_range(lowest, highest - 7, 8)
  row.erase(lowest, 8)
  row.copy_range(highest - 7, lowest, 8)
  expect shown(row, highest - 7, 8) == "whole a" and shown(row, lowest, 8) == "whole a"
}

test "a fill puts a whole value in each cell" {
  var row = row_with_a()
  row.fill(2, 3, "z")
  expect shown(row, 0, 8) == "a[0..2] z[0..1] z[0..1] z[0..1] a[5..8]"
  expect shown(row, 3, 1) == "whole z"
}

test "a fill repeats a wide value, and cuts the last one short" {
  var row = Row<Text>.new()
  row.fill(1, 10, "z", width: 4)
  expect shown(row, 0, 12) == "gap(1) z[0..4] z[0..4] z[0..2] gap(1)"
  expect shown(row, 5, 4) == "whole z" and shown(row, 3, 4) == "z[2..4] z[0..2]"
}

test "a fill that's shorter than its value never holds all of it" {
  var row = Row<Text>.new()
  row.fill(0, 3, "w", width: 8)
  expect shown(row, 0, 3) == "w[0..3]" and shown(row, 0, 8) == "w[0..3] gap(5)"
  expect (try row.first_piece(0, 3)).whole() is none
}

test "halves of two repetitions aren't whole, but halves of one are" {
  var row = Row<Text>.new()
  row.fill(0, 8, "z", width: 4)
  row.copy_range(0, 20, 2)
  row.copy_range(6, 22, 2)
  expect shown(row, 20, 4) == "z[0..2] z[2..4]"

  row.copy_range(2, 22, 2)
  expect shown(row, 20, 4) == "whole z"
}

test "a huge fill can be copied, and read a piece at a time" {
  var row = Row<Text>.new()
  row.fill(lowest, highest, "z", width: 8)
  row.copy_range(lowest + 3, 0, highest)
  piece = try row.first_piece(0, highest)
  expect shown_piece(piece) == "z[3..8]"
  expect shown(row, 5 + (1 << 62), 8) == "whole z"
}

test "a huge range can be erased, whatever it holds" {
  var row = Row<Text>.new()
  row.fill(lowest, highest, "z", width: 8)
  row.write(-1, 1, "a")
  row.write(1, highest, "b")
  row.erase(lowest + 3, highest)
  expect shown(row, lowest, highest) == "z[0..3] gap({highest - 3})"
  expect shown(row, -1, 5) == "gap(3) b[1..3]"

  row.erase(1, highest)
  expect shown(row, 1, highest) == "gap({highest})"
}

test "an empty range has no pieces, and changing it does nothing" {
  var row = row_with_a()
  row.fill(4, 0, "z")
  expect row.first_piece(4, 0) is none
  row.copy_range(each(0, lowest, highest), 4, 0)
  row.erase(each(4, lowest, highest), 0)
  expect shown(row, 4, 0) == "" and shown(row, 0, 8) == "whole a"
}

test "the lowest and highest cells can be used" {
  var row = Row<Text>.new()
  row.write(lowest, highest, "low")
  row.write(1, highest, "high")
  expect shown(row, lowest, highest) == "whole low" and shown(row, 1, highest) == "whole high"
  expect shown(row, -2, 4) == "low[{highest - 1}..{highest}] gap(2) high[0..1]"

  row.erase(lowest, 1)
  row.erase(highest, 1)
  expect shown(row, lowest, 2) == "gap(1) low[1..2]"
  expect shown(row, highest - 1, 2) == "high[{highest - 2}..{highest - 1}] gap(1)"
}

test "a bad range is refused, and changes nothing" {
  var row = row_with_a()
  expect row.write(2, 0, "b") fails :bad_width(0)
  expect row.write(2, highest, "b") fails :past_end(2, highest)
  expect row.fill(2, 4, "b", width: -1) fails :bad_width(-1)
  expect row.fill(2, -4, "b") fails :negative_size(-4)
  expect row.fill(2, highest, "b") fails :past_end(2, highest)
  expect row.first_piece(highest, 2) fails :past_end(highest, 2)
  expect row.erase(2, -1) fails :negative_size(-1)
  expect row.erase(2, highest) fails :past_end(2, highest)
  expect row.copy_range(0, 2, -1) fails :negative_size(-1)
  expect row.copy_range(highest, 0, 2) fails :past_end(highest, 2)
  expect row.copy_range(0, highest, 2) fails :past_end(highest, 2)
  expect row.read(0, lowest) fails :negative_size(lowest)
  expect row.read(highest, 2) fails :past_end(highest, 2)
  expect shown(row, 0, 8) == "whole a"
}

const extremes = [lowest, lowest + 1, -2, -1, 0, 1, 2, highest - 1, highest]

fn is_inside(offset: Int, size: Int) -> Bool { size >= 0 and i128(offset) + size - 1 <= highest }

test "no extreme offset, size or width makes a change panic" {
  var full = Row<Text>.new()
  full.fill(lowest, highest, "z", width: 3)
  full.write(-1, 2, "a")
  full.write(1, highest, "b")

  offset = each(extremes)
  size = each(extremes)
  is_valid = is_inside(offset, size)
  var erased = copy full, written = copy full
  expect (erased.erase(offset, size) succeeds) == is_valid
  expect (written.write(offset, size, "c") succeeds) == (is_valid and size >= 1)

  for other in extremes {
    var filled = copy full, copied = copy full
    expect (filled.fill(offset, size, "c", width: other) succeeds) == (is_valid and other >= 1)
    expect (copied.copy_range(offset, other, size) succeeds)
      == (is_valid and is_inside(other, size))
  }
}

test "if both the width and the range are bad, the error is about the width" {
  var row = row_with_a()
  width = each(0, -1, lowest)
  expect row.fill(2, -4, "b", width) fails :bad_width(width)
  expect row.fill(2, highest, "b", width) fails :bad_width(width)
  expect row.write(2, width, "b") fails :bad_width(width)
}

test "a bad width is refused even if the range is empty" {
  var row = row_with_a()
  expect row.fill(2, 0, "b", width: 0) fails :bad_width(0)
}

test "if both of a copy's ranges are bad, the error is about the source" {
  var row = row_with_a()
  expect row.copy_range(source: highest, target: highest - 1, size: 3) fails :past_end(highest, 3)
  expect row.copy_range(source: 2, target: highest, size: highest) fails :past_end(2, highest)
}

test "an error says what was wrong" {
  expect "{RangeError.negative_size(-1)}" == "a range can't have -1 cells"
  expect "{RangeError.bad_width(0)}" == "a value can't be 0 cells wide"
  expect "{RangeError.past_end(7, 9)}" == "9 cells from offset 7 go past the end of the row"
  expect "{RangeError.too_many_pieces(0, 1 << 30)}"
    == "1073741824 cells from offset 0 have more than 4194304 pieces"
}

test "a value needn't be copyable" {
  var row = Row<Ticket>.new()
  row.write(0, 4, Ticket { seat: 7 })
  row.copy_range(0, 10, 4)
  expect row.read(10, 4) is :whole(ticket) and ticket.seat == 7
}
