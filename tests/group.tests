// Examples of the calls on a group of rows.
import ../cells { Group, MissingRow, Origin, Row }
import ./helpers { Ticket, highest, lowest, shown_piece, shown_reading }

fn shown(group: Group<Text>, row: Int, offset: Int, size: Int) -> Text {
  shown_reading(group.read(row, offset, size))
}

fn origin_at(group: Group<Text>, row: Int, offset: Int) -> Origin {
  group.first_piece(row, offset, 1)?.fragment?.origin else panic("that cell is in a gap")
}

// The ranges where two rows disagree, each as an offset and a size.
fn compared(group: Group<Text>, a: Int, b: Int, offset: Int, size: Int) -> List<(Int, Int)> {
  group.compare(a, b, offset, size).map(range => (range.offset, range.size))
}

// A group with just row 0, which is empty.
fn one_row() -> Group<Text> {
  var group = Group<Text>.new()
  _ = group.add_row()
  group
}

// A group whose row 0 has "p" in cells 0 to 7, and has been branched as row 1.
fn two_branches() -> Group<Text> {
  var group = one_row()
  group.write(0, 0, 8, "p")
  _ = group.branch(0)
  group
}

test "rows are numbered as they're added, and no number is used again" {
  var group = Group<Text>.new()
  expect group.read(0, 0, 1) fails MissingRow { row: 0 }
  expect group.add_row() == 0 and group.branch(0) == 1
  group.drop_row(1)
  expect group.branch(1) fails MissingRow { row: 1 }
  expect group.add_row() == 2
  expect shown(group, 2, -4, 16) == "gap(16)"
}

test "a branch holds the same cells, and then goes its own way" {
  var group = two_branches()
  group.erase(0, 0, 2)
  group.fill(1, 6, 4, "f", width: 2)
  expect shown(group, 0, 0, 10) == "gap(2) p[2..8] gap(2)"
  expect shown(group, 1, 0, 10) == "p[0..6] f[0..2] f[0..2]"
}

test "origins are equal exactly when they come from the same write, in any rows" {
  var group = two_branches()
  group.fill(0, 8, 16, "x", width: 8)
  group.fill(1, 8, 16, "x", width: 8)
  expect origin_at(group, 0, 0) == origin_at(group, 1, 7)

  origins = [(0, 0), (0, 8), (0, 16), (1, 8), (1, 16)].map(((row, at)) => origin_at(group, row, at))
  expect origins.all(origin => origins.count(other => other == origin) == 1)
}

test "only a call that stores something takes a write's number, and none is used again" {
  var group = one_row()
  expect group.add_row() == 1
  group.write(0, 0, 4, "a")
  expect group.write(1, 0, 0, "refused") fails :bad_width(0)
  group.fill(1, 0, 0, "empty")
  group.write(1, 0, 4, "b")
  expect origin_at(group, 1, 0).write == 1

  group.drop_row(1)
  group.write(0, 4, 4, "c")
  expect origin_at(group, 0, 0).write == 0 and origin_at(group, 0, 4).write == 2
}

test "a first piece says which cell of which repetition it begins with" {
  var group = one_row()
  group.fill(0, 0, 10, "w", width: 4)
  middle = try group.first_piece(0, 5, 100)
  expect middle.offset == 5 and shown_piece(middle) == "w[1..4]"
  expect middle.fragment?.origin.repetition == 1

  last = try group.first_piece(0, 8, 100)
  expect last.offset == 8 and shown_piece(last) == "w[0..2]" and last.whole() is none
  expect last.fragment?.origin.repetition == 2
  expect group.first_piece(0, 5, 0) is none
}

test "a missing row comes before any other error, even for an empty range" {
  var group = two_branches()
  group.drop_row(0)
  row = each(0, 2, -1, lowest, highest)
  size = each(0, -1, 1, highest)
  expect group.write(row, 2, size, "a") fails MissingRow { row }
  expect group.fill(row, 2, size, "a", width: 0) fails MissingRow { row }
  expect group.erase(row, 2, size) fails MissingRow { row }
  expect group.read(row, 2, size) fails MissingRow { row }
  expect group.first_piece(row, 2, size) fails MissingRow { row }
  expect group.branch(row) fails MissingRow { row }
  expect group.drop_row(row) fails MissingRow { row }
  expect shown(group, 1, 0, 8) == "whole p" and group.add_row() == 2
}

test "a missing row's error says which row" {
  expect "{MissingRow { row: -7 }}" == "there is no row -7"
}

test "a row in a group has the errors and the limit of a row on its own" {
  var group = two_branches()
  expect group.write(1, 2, 0, "a") fails :bad_width(0)
  expect group.fill(1, 2, -1, "a", width: -3) fails :bad_width(-3)
  expect group.fill(1, 2, highest, "a") fails :past_end(2, highest)
  expect group.erase(1, 2, -1) fails :negative_size(-1)
  expect group.first_piece(1, 2, highest) fails :past_end(2, highest)
  expect shown(group, 1, 0, 8) == "whole p"

  group.fill(1, 0, highest, "zero")
  expect group.read(1, 0, 4_194_305) fails :too_many_pieces(0, 4_194_305)
}

test "a pointer that's spilled in two halves is whole again, even once its row is dropped" {
  var group = one_row()
  expect group.add_row() == 1
  group.write(0, 0, 8, "pointer")
  group.copy_range(source_row: 0, source: 4, target_row: 1, target: 104, size: 4)
  group.copy_range(source_row: 0, source: 0, target_row: 1, target: 100, size: 4)
  expect shown(group, 1, 100, 8) == "whole pointer"

  group.drop_row(0)
  expect shown(group, 1, 100, 8) == "whole pointer"
}

test "a copy can overlap itself in one row, and bring a gap from another" {
  var group = one_row()
  expect group.add_row() == 1
  group.write(0, 0, 8, "p")
  group.copy_range(source_row: 0, source: 0, target_row: 0, target: 3, size: 8)
  expect shown(group, 0, 3, 8) == "whole p"

  group.copy_range(source_row: 1, source: 50, target_row: 0, target: 4, size: 2)
  expect shown(group, 0, 3, 8) == "p[0..1] gap(2) p[3..8]"
}

test "a copy's errors are about a missing row, then a bad range, and its source first" {
  var group = two_branches()
  size = each(0, -1, 1, highest)
  expect group.copy_range(7, 2, 8, 3, size) fails MissingRow { row: 7 }
  expect group.copy_range(7, 2, 1, 3, size) fails MissingRow { row: 7 }
  expect group.copy_range(0, 2, 8, 3, size) fails MissingRow { row: 8 }
  expect group.copy_range(0, 2, 1, 3, -1) fails :negative_size(-1)
  expect group.copy_range(0, 2, 1, 3, highest) fails :past_end(2, highest)
  expect group.copy_range(0, 1, 1, 3, highest) fails :past_end(3, highest)
  group.copy_range(0, highest, 1, 3, 0)
  expect shown(group, 0, 0, 8) == "whole p" and shown(group, 1, 0, 8) == "whole p"
}

test "branches disagree where they made different writes, even of equal values" {
  var group = two_branches()
  group.write(0, 8, 8, "x")
  group.write(1, 8, 8, "x")
  expect origin_at(group, 0, 0) == origin_at(group, 1, 0)
  expect origin_at(group, 0, 8) != origin_at(group, 1, 8)
  expect compared(group, 0, 1, 0, 32) == [(8, 8)]

  group.copy_range(source_row: 1, source: 12, target_row: 0, target: 12, size: 4)
  expect shown(group, 0, 8, 8) == "x[0..4] x[4..8]"
  expect origin_at(group, 0, 12) == origin_at(group, 1, 8)
  expect compared(group, 0, 1, 0, 32) == [(8, 4)]
}

// Like `two_branches`, but row 1 has lost cells 2 to 5 of "p", and has gained "b" at 10.
fn diverged_branches() -> Group<Text> {
  var group = two_branches()
  group.write(1, 2, 2, "a")
  group.erase(1, 4, 2)
  group.write(1, 10, 2, "b")
  group
}

test "a comparison's ranges are as long as they can be, within the range that's compared" {
  var group = diverged_branches()
  expect compared(group, 0, 1, 0, 16) == [(2, 4), (10, 2)]
  expect compared(group, 1, 0, 0, 16) == [(2, 4), (10, 2)]
  expect compared(group, 0, 1, 3, 8) == [(3, 3), (10, 1)]
  expect compared(group, 1, 1, 0, 16) == []

  group.copy_range(source_row: 0, source: 2, target_row: 1, target: 2, size: 4)
  expect shown(group, 1, 0, 8) == "whole p"
  expect compared(group, 0, 1, 0, 16) == [(10, 2)]
}

// A group whose rows 0, 1 and 2 start with 2^40 cells of "word". Row 1 then has "v" at 4096, and
// row 2 is moved down by one repetition.
fn huge_branches() -> Group<Text> {
  var group = one_row()
  group.fill(0, 0, 1 << 40, "word", width: 8)
  expect group.branch(0) == 1 and group.branch(0) == 2
  group.write(1, 4096, 8, "v")
  group.copy_range(source_row: 2, source: 8, target_row: 2, target: 0, size: (1 << 40) - 8)
  group
}

test "two repetitions of a fill disagree, and a comparison has no limit on pieces" {
  group = huge_branches()
  expect compared(group, 0, 1, 0, 1 << 40) == [(4096, 8)]
  expect compared(group, 0, 2, 0, 1 << 40) == [(0, (1 << 40) - 8)]
}

test "a comparison can have the largest size, at either end of the row" {
  var group = two_branches()
  offset = each(lowest, 1)
  group.fill(1, offset, highest, "zero")
  expect compared(group, 0, 1, offset, highest) == [(offset, highest)]
}

test "a comparison's errors are about its first row, then its second, and then its range" {
  group = diverged_branches()
  size = each(0, -1, 1, highest)
  expect group.compare(7, 8, 2, size) fails MissingRow { row: 7 }
  expect group.compare(7, 0, 2, size) fails MissingRow { row: 7 }
  expect group.compare(0, 8, 2, size) fails MissingRow { row: 8 }
  expect group.compare(0, 0, 2, -1) fails :negative_size(-1)
  expect group.compare(0, 1, 2, highest) fails :past_end(2, highest)
  expect compared(group, 0, 1, 2, 0) == []
}

test "a join keeps the cells where two rows agree, and changes only its target" {
  var group = diverged_branches()
  expect group.join(source_row: 1, target_row: 0)
  expect shown(group, 1, 0, 12) == "p[0..2] a[0..2] gap(2) p[6..8] gap(2) b[0..2]"
  expect shown(group, 0, 0, 12) == "p[0..2] gap(4) p[6..8] gap(4)"

  // The rows still disagree, but only where row 0 has gaps already.
  expect not group.join(source_row: 1, target_row: 0)
  expect compared(group, 0, 1, 0, 16) == [(2, 2), (10, 2)]
}

test "rows that hold one value at different offsets agree at none of its cells" {
  var group = one_row()
  expect group.add_row() == 1
  group.write(0, 0, 8, "p")
  group.copy_range(source_row: 0, source: 0, target_row: 1, target: 1, size: 8)
  expect compared(group, 0, 1, 0, 16) == [(0, 9)]
  expect group.join(source_row: 1, target_row: 0)
  expect shown(group, 0, 0, 16) == "gap(16)" and shown(group, 1, 1, 8) == "whole p"
}

test "a join of huge fills keeps just the repetition that's still in its place" {
  var group = huge_branches()
  expect group.join(source_row: 2, target_row: 0)
  expect shown(group, 0, 0, 1 << 40) == "gap({(1 << 40) - 8}) word[0..8]"
}

test "a join covers the lowest and the highest offset" {
  var group = one_row()
  group.write(0, lowest, 1, "low")
  group.write(0, 0, 1, "mid")
  group.write(0, highest, 1, "high")
  expect not group.join(source_row: 0, target_row: 0)
  expect shown(group, 0, lowest, 1) == "whole low" and shown(group, 0, highest, 1) == "whole high"

  expect group.branch(0) == 1
  group.erase(1, lowest, 1)
  group.erase(1, highest, 1)
  expect not group.join(source_row: 0, target_row: 1)
  expect group.join(source_row: 1, target_row: 0)
  expect shown(group, 0, lowest, highest) == "gap({highest})"
  expect shown(group, 0, -1, 3) == "gap(1) mid[0..1] gap(1)"
  expect shown(group, 0, 1, highest) == "gap({highest})"
}

test "rows can be joined when they disagree at more cells than a size can count" {
  var group = two_branches()
  for offset in [lowest, -1, 1] { group.fill(1, offset, highest, "zero") }
  expect group.join(source_row: 0, target_row: 1)
  for offset in [lowest, -1, 1] { expect shown(group, 1, offset, highest) == "gap({highest})" }
}

test "a dropped row is missing for every call, and refused calls use up no numbers" {
  var group = one_row()
  expect group.add_row() == 1
  group.drop_row(0)
  expect group.add_row() == 2

  expect group.write(0, 0, 0, "a") fails MissingRow { row: 0 }
  expect group.read(0, 0, 0) fails MissingRow { row: 0 }
  expect group.branch(0) fails MissingRow { row: 0 }
  expect group.drop_row(0) fails MissingRow { row: 0 }
  expect group.join(source_row: 7, target_row: 0) fails MissingRow { row: 0 }
  expect group.join(source_row: 7, target_row: 1) fails MissingRow { row: 7 }
  expect group.copy_range(7, 0, 0, 0, 1) fails MissingRow { row: 7 }
  expect group.compare(1, 2, 0, -1) fails :negative_size(-1)
  expect compared(group, 1, 2, 0, 0) == []
  expect group.add_row() == 3
}

test "a copy of a group is independent of it" {
  var group = two_branches(), other = copy group
  other.write(1, 0, 4, "a")
  group.drop_row(0)
  expect group.add_row() == 2 and other.branch(0) == 2
  expect shown(group, 1, 0, 8) == "whole p" and shown(group, 2, 0, 8) == "gap(8)"
  expect shown(other, 1, 0, 8) == "a[0..4] p[4..8]" and shown(other, 2, 0, 8) == "whole p"
}

test "a row can be branched even if its values can't be copied" {
  var group = Group<Ticket>.new()
  row = group.add_row()
  group.write(row, 0, 4, Ticket { seat: 7 })
  branch = group.branch(row)
  expect group.read(branch, 0, 4) is :whole(ticket) and ticket.seat == 7
}

test "a row that's handed over has the same values and gaps" {
  var group = Group<Text>.new(), row = Row<Text>.new()
  row.write(0, 8, "pointer")
  row.write(16, 2, "flags")
  expect group.adopt_row(row) == 0
  expect shown(group, 0, 0, 8) == "whole pointer"
  expect shown(group, 0, 0, 20) == "pointer[0..8] gap(8) flags[0..2] gap(2)"
}

test "fragments that were apart when their row was handed over can come back together" {
  var group = Group<Text>.new(), row = Row<Text>.new()
  row.write(0, 8, "p")
  row.copy_range(source: 2, target: 100, size: 2)
  row.write(2, 2, "x")
  expect group.adopt_row(row) == 0
  expect shown(group, 0, 0, 8) == "p[0..2] x[0..2] p[4..8]"

  group.copy_range(source_row: 0, source: 100, target_row: 0, target: 2, size: 2)
  expect shown(group, 0, 0, 8) == "whole p"
}

test "an empty row can be handed over, and gets the next number" {
  var group = one_row()
  expect group.add_row() == 1
  group.drop_row(1)
  expect group.adopt_row(Row.new()) == 2
  expect shown(group, 2, 0, 4) == "gap(4)"
  expect group.add_row() == 3
}

test "a row that's handed over can be branched, compared and joined" {
  var group = Group<Text>.new(), row = Row<Text>.new()
  row.write(0, 8, "p")
  row.write(8, 8, "q")
  expect group.adopt_row(row) == 0 and group.branch(0) == 1
  group.erase(1, 4, 8)
  expect compared(group, 0, 1, 0, 32) == [(4, 8)]
  expect group.join(source_row: 1, target_row: 0)
  expect shown(group, 0, 0, 16) == "p[0..4] gap(8) q[4..8]"
}

test "a huge fill can be handed over" {
  var group = Group<Text>.new(), row = Row<Text>.new()
  row.fill(0, 1 << 40, "word", width: 8)
  row.erase(4096, 4)
  expect group.adopt_row(row) == 0
  expect shown(group, 0, 4088, 16) == "word[0..8] gap(4) word[4..8]"
  expect origin_at(group, 0, 4088) != origin_at(group, 0, 4100)
}

test "a copy that's handed over is independent of the row that's kept, at both ends" {
  var group = Group<Text>.new(), kept = Row<Text>.new()
  kept.write(lowest, 1, "low")
  kept.write(highest, 1, "high")
  expect group.adopt_row(copy kept) == 0
  expect shown(group, 0, lowest, 1) == "whole low" and shown(group, 0, highest, 1) == "whole high"

  group.erase(0, lowest, 1)
  kept.erase(highest, 1)
  expect shown(group, 0, lowest, 1) == "gap(1)" and shown(group, 0, highest, 1) == "whole high"
  expect kept.read(lowest, 1) is :whole(value) and value == "low"
  expect kept.read(highest, 1) is :pieces(_)
}

test "a write that's handed over isn't taken for one that the group made before or after" {
  var group = two_branches(), row = Row<Text>.new()
  row.write(0, 8, "p")
  expect group.adopt_row(row) == 2
  group.write(1, 0, 8, "p")

  other = each(0, 1)
  expect shown(group, other, 0, 8) == "whole p" and compared(group, other, 2, 0, 16) == [(0, 8)]
  group.copy_range(source_row: other, source: 4, target_row: 2, target: 4, size: 4)
  expect shown(group, 2, 0, 8) == "p[0..4] p[4..8]"
}

test "a row and its copy each bring writes of their own" {
  var group = Group<Text>.new(), row = Row<Text>.new()
  row.write(0, 8, "before")
  var fork = copy row
  row.write(8, 8, "a")
  fork.write(8, 8, "b")
  expect group.adopt_row(row) == 0 and group.adopt_row(fork) == 1
  expect compared(group, 0, 1, 0, 32) == [(0, 16)]

  group.copy_range(source_row: 1, source: 12, target_row: 0, target: 12, size: 4)
  expect shown(group, 0, 8, 8) == "a[0..4] b[4..8]"
}

test "a row that's used after it's handed over is an independent copy" {
  var group = Group<Text>.new(), row = Row<Text>.new()
  row.write(0, 8, "p")
  expect group.adopt_row(row) == 0
  row.write(8, 8, "late")
  expect shown(group, 0, 0, 16) == "p[0..8] gap(8)"
  expect group.adopt_row(row) == 1
  expect shown(group, 1, 0, 16) == "p[0..8] late[0..8]"
  expect compared(group, 0, 1, 0, 32) == [(0, 16)]
}

test "two copies of a row that are handed over can each repair only their own values" {
  var group = Group<Text>.new(), kept = Row<Text>.new()
  kept.write(0, 8, "p")
  kept.copy_range(source: 2, target: 100, size: 2)
  kept.write(2, 2, "x")
  expect group.adopt_row(copy kept) == 0 and group.adopt_row(copy kept) == 1
  kept.erase(0, 200)
  expect kept.first_piece(0, 200)?.size == 200
  expect compared(group, 0, 1, 0, 128) == [(0, 8), (100, 2)]

  for target_row in 0..2 { group.copy_range(0, 100, target_row, 2, 2) }
  expect shown(group, 0, 0, 8) == "whole p"
  expect shown(group, 1, 0, 8) == "p[0..2] p[2..4] p[4..8]"
}

test "writes that are handed over are numbered in order of their lowest cells" {
  var group = one_row(), row = Row<Text>.new()
  group.write(0, 0, 4, "g")
  row.write(0, 4, "a")
  row.write(16, 4, "b")
  row.copy_range(source: 16, target: -8, size: 2)
  expect group.adopt_row(row) == 1
  group.write(0, 4, 4, "h")
  expect [0, 4].map(at => origin_at(group, 0, at).write) == [0, 3]
  expect [-8, 0, 16].map(at => origin_at(group, 1, at).write) == [1, 2, 1]
}

test "a fill's repetitions are still separate writes once it's handed over" {
  var group = Group<Text>.new(), row = Row<Text>.new()
  row.fill(0, 16, "w", width: 8)
  row.copy_range(source: 12, target: 100, size: 4)
  row.erase(12, 4)
  expect group.adopt_row(row) == 0
  group.copy_range(source_row: 0, source: 4, target_row: 0, target: 12, size: 4)
  expect shown(group, 0, 8, 8) == "w[0..4] w[4..8]"

  group.copy_range(source_row: 0, source: 100, target_row: 0, target: 12, size: 4)
  expect shown(group, 0, 8, 8) == "whole w"
}

test "writes that are gone from a row use up none of the group's numbers" {
  var group = Group<Text>.new(), row = Row<Text>.new()
  for _ in 0..100 { row.write(0, 8, "p") }
  expect group.adopt_row(row) == 0
  group.write(0, 8, 8, "q")
  expect origin_at(group, 0, 0).write == 0 and origin_at(group, 0, 8).write == 1
}

test "a row and its copy can be handed over even if their values can't be copied" {
  var group = Group<Ticket>.new(), row = Row<Ticket>.new()
  row.write(0, 4, Ticket { seat: 7 })
  expect group.adopt_row(copy row) == 0 and group.adopt_row(row) == 1
  expect group.read(each(0, 1), 0, 4) is :whole(ticket) and ticket.seat == 7
}
