// Rules about several calls, each stated by a function that makes them. This file is only here for
// its proofs, and the package's users can't import it.
import sorted
import ./cells { Group, Piece, Row }
import ./writes

// Whatever the row held before, a value that's just been written reads back whole.
pub fn write_then_read(edit row: Row<Text>, offset: Int, width: Int, value: Text) -> Bool {
  claim if width >= 1 and cells.fits(offset, width) { succeeds and result }
  claim if succeeds { row.holds_whole(offset, width) }

  row.write(offset, width, value)
  row.read(offset, width) is :whole(found) and found == value
}

// Moving a whole value never damages it, even if it lands on some of its own cells.
pub fn move_value(edit row: Row<Text>, source: Int, target: Int, width: Int) {
  require width >= 1
  claim succeeds == (cells.fits(source, width) and cells.fits(target, width))
  claim if succeeds and (old row).holds_whole(source, width) {
    row.holds_whole(target, width) and identical(row.cell(target), (old row).cell(source))
  }

  row.copy_range(source, target, width)
}

// If part of a value is saved elsewhere, overwritten and then put back, that value is whole again.
pub fn damage_then_repair(
  edit row: Row<Text>,
  offset: Int,
  width: Int,
  part: Int,
  size: Int,
  spare: Int,
) {
  require size >= 1 and offset <= part and part + size <= offset + width
  require spare + size <= offset or offset + width <= spare
  claim succeeds == (cells.fits(part, size) and cells.fits(spare, size))
  claim if succeeds { row.write_count() == (old row).write_count() + 1 }
  claim if succeeds and (old row).holds_whole(offset, width) {
    row.holds_whole(offset, width) and identical(row.cell(offset), (old row).cell(offset))
  }

  row.copy_range(part, spare, size)
  row.write(part, size, "other")
  row.copy_range(spare, part, size)
}

// Overwriting part of a value always shows, even if the new value is equal to the old one.
pub fn overwrite_part(
  edit row: Row<Text>,
  offset: Int,
  width: Int,
  part: Int,
  size: Int,
  value: Text,
) -> Bool {
  require 1 <= size < width and offset <= part and part + size <= offset + width
  claim if cells.fits(offset, width) { not row.holds_whole(offset, width) }
  claim if cells.fits(offset, width) {
    succeeds == (row.piece_count(offset, width) <= cells.max_pieces)
  }

  claim if succeeds { result }

  row.write(part, size, value)
  row.read(offset, width) is :pieces(_)
}

// Whatever a range held, it's a single gap once it's been erased.
pub fn erase_then_read(edit row: Row<Text>, offset: Int, size: Int) -> Bool {
  claim if size >= 1 and cells.fits(offset, size) { succeeds and result }
  claim if succeeds {
    every at in offset..offset + size { row.cell(at) is none }
  }

  row.erase(offset, size)
  row.first_piece(offset, size) is some(piece) and piece.size == size and piece.fragment is none
}

// Two repetitions of a fill never make a whole value between them, even if their cells line up.
pub fn splice_repetitions(edit row: Row<Text>, offset: Int, size: Int, width: Int, cut: Int) {
  require 1 <= cut < width and size == 2 * width
  claim succeeds == cells.fits(offset, size)
  claim if succeeds { not row.holds_whole(offset, width) }

  row.fill(offset, size, "value", width)
  row.copy_range(source: offset + width, target: offset, size: cut)
}

pub type Change = write | fill | copy_range | erase

// A change panics only if the row has run out of write numbers, or its sorted map has 2^48 entries.
// The claim names a private function of the map's, so it's kept out of the code that users import.
pub fn change(edit row: Row<Text>, call: Change, offset: Int, size: Int, other: Int, value: Text) {
  claim never panics except [writes.out_of_write_numbers, sorted.SortedMap.count_one_more]

  match call {
    :write => row.write(offset, size, value)
    :fill => row.fill(offset, size, value, width: other)
    :copy_range => row.copy_range(source: offset, target: other, size)
    :erase => row.erase(offset, size)
  }
}

// A value that's moved to another row in two parts is whole there, even once its own row is
// dropped.
pub fn spill_in_parts(
  edit group: Group<Text>,
  row: Int,
  offset: Int,
  width: Int,
  cut: Int,
  other_row: Int,
  target: Int,
) {
  require 1 <= cut < width and row != other_row
  require offset <= Int.max_value() - cut and target <= Int.max_value() - cut
  claim if (old group).has(row) and (old group).has(other_row) {
    succeeds == (cells.fits(offset, width) and cells.fits(target, width))
  }

  claim if succeeds and (old group).row(row).holds_whole(offset, width) {
    group.row(other_row).holds_whole(target, width)
      and identical(group.cell(other_row, target), (old group).cell(row, offset))
  }

  group.copy_range(row, offset + cut, other_row, target + cut, width - cut)
  group.copy_range(row, offset, other_row, target, cut)
  group.drop_row(row)
}

// Two branches that each write the same value in the same place disagree at all of its cells, and
// parts of the two never make a whole.
pub fn splice_branches(
  edit group: Group<Text>,
  row: Int,
  offset: Int,
  width: Int,
  cut: Int,
) -> Int {
  require 1 <= cut < width
  claim succeeds == ((old group).has(row) and cells.fits(offset, width))
  claim if succeeds { not group.row(row).holds_whole(offset, width) }
  claim if succeeds {
    every at in offset + cut..offset + width { not group.agree_at(row, result, at) }
  }

  branch = group.branch(row)
  group.write(row, offset, width, "value")
  group.write(branch, offset, width, "value")
  spec write = (old group).write_count()
  prove every at in offset..offset + width { group.cell(row, at)?.write == write }
  prove every at in offset..offset + width { group.cell(branch, at)?.write == write + 1 }
  group.copy_range(branch, offset, row, offset, cut)

  // The cells on either side of the cut now come from different writes.
  prove group.cell(row, offset)?.write == write + 1
  prove group.cell(row, offset + cut)?.write == write
  branch
}

// After a join, a row has nothing that's untrue of either branch, and has lost nothing that's true
// of both. Joining them again changes nothing, so a loop that waits for that isn't kept going.
pub fn join_twice(edit group: Group<Text>, source_row: Int, target_row: Int) -> Bool {
  claim succeeds == ((old group).has(source_row) and (old group).has(target_row))
  claim if succeeds { not result }
  claim if succeeds {
    every at: Int {
      if identical((old group).cell(source_row, at), (old group).cell(target_row, at)) {
        identical(group.cell(target_row, at), (old group).cell(target_row, at))
      } else {
        group.cell(target_row, at) is none
      }
    }
  }

  _ = group.join(source_row, target_row)
  prove every at: Int {
    (old group).agree_at(target_row, source_row, at)
      == identical((old group).cell(source_row, at), (old group).cell(target_row, at))
  } by {
    equal_origins_have_one_value(old group, source_row, at, target_row, at)
  }

  group.join(source_row, target_row)
}

// Handing a row over neither breaks a whole value nor makes one.
pub fn adopt_then_read(edit group: Group<Text>, row: Row<Text>, offset: Int, size: Int) -> Bool {
  claim if cells.fits(offset, size) and row.holds_whole(offset, size) { succeeds }
  claim if succeeds { result == row.holds_whole(offset, size) }

  number = group.adopt_row(row)
  group.read(number, offset, size) is :whole(_)
}

// A copy that would have made a value whole in a row on its own still does once it's handed over.
pub fn adopt_then_repair(
  edit group: Group<Text>,
  edit kept: Row<Text>,
  offset: Int,
  width: Int,
  source: Int,
  target: Int,
  size: Int,
) -> Int {
  claim succeeds == (cells.fits(source, size) and cells.fits(target, size))
  claim if succeeds { group.row(result).is_renumbering_of(kept) }
  claim if succeeds {
    group.row(result).holds_whole(offset, width) == kept.holds_whole(offset, width)
  }

  number = group.adopt_row(copy kept)
  kept.copy_range(source, target, size)
  group.copy_range(number, source, number, target, size)
  number
}

// A part of a value that's handed over never makes a whole with cells that the group already had.
pub fn adopt_then_splice(
  edit group: Group<Text>,
  take row: Row<Text>,
  other_row: Int,
  offset: Int,
  width: Int,
  cut: Int,
) {
  require 1 <= cut < width
  claim if (old group).has(other_row) { succeeds == cells.fits(offset, cut) }

  claim if (old group).has(other_row) and succeeds {
    not group.row(other_row).holds_whole(offset, width)
  }

  number = group.adopt_row(row)
  group.copy_range(number, offset, other_row, offset, cut)

  // The cell before the cut has a new number, if any, and the one after it an old one.
  spec first_new = (old group).write_count()
  prove if group.cell(other_row, offset) is some(cell) { cell.write >= first_new }
  prove if (old group).has(other_row) and group.cell(other_row, offset + cut) is some(cell) {
    cell.write < first_new
  }
}

// An origin stands for one value, whichever rows hold it.
pub proof fn equal_origins_have_one_value(
  group: Group<Text>,
  a: Int,
  at_a: Int,
  b: Int,
  at_b: Int,
) {
  claim if group.cell(a, at_a) is some(first) and group.cell(b, at_b) is some(second) {
    if first.write == second.write { first.value == second.value and first.width == second.width }
  }
}

pub type GroupChange =
  | add_row
  | adopt_row
  | branch
  | drop_row
  | write
  | fill
  | copy_range
  | erase
  | join

// A change to a group always ends. It panics only as a row's does, or if it's out of row numbers.
pub fn change_group(
  edit group: Group<Text>,
  call: GroupChange,
  row: Int,
  other_row: Int,
  offset: Int,
  size: Int,
  other: Int,
  value: Text,
  take loose_row: Row<Text>,
) {
  claim terminates
  claim never panics except [
    writes.out_of_write_numbers,
    cells.out_of_row_numbers,
    sorted.SortedMap.count_one_more,
  ]

  match call {
    :add_row => _ = group.add_row()
    :adopt_row => _ = group.adopt_row(loose_row)
    :branch => _ = group.branch(row)
    :drop_row => group.drop_row(row)
    :write => group.write(row, offset, size, value)
    :fill => group.fill(row, offset, size, value, width: other)
    :copy_range => group.copy_range(row, offset, other_row, other, size)
    :erase => group.erase(row, offset, size)
    :join => _ = group.join(row, other_row)
  }
}

// A piece of a longer read calls itself whole by the same rule as a read does.
pub proof fn whole_pieces_are_whole(row: Row<Text>, piece: Piece<Text>) {
  require piece.size >= 1 and row.holds(piece)
  claim (piece.whole() is not none) == row.holds_whole(piece.offset, piece.size)
  claim if piece.whole() is some(value) {
    row.cell(piece.offset) is some(cell) and cell.value == value
  }
}

// README.md tells users to convert unsigned 64-bit addresses with these two functions. Flipping the
// top bit keeps addresses in order, which `Int.wrap(address)` alone doesn't.
fn offset_of(address: u64) -> Int { Int.wrap(address ^ (1 << 63)) }
fn address_of(offset: Int) -> u64 { u64.wrap(offset) ^ (1 << 63) }

// Addresses are as far apart as their offsets, so none share a cell and neighbors stay neighbors.
pub proof fn addresses_keep_their_distance(a: u64, b: u64) {
  claim offset_of(b) - offset_of(a) == b - a
}

pub proof fn addresses_convert_back(address: u64, offset: Int) {
  claim address_of(offset_of(address)) == address and offset_of(address_of(offset)) == offset
}

// A range is accepted exactly when it ends by the highest address, so it never runs on into 0.
pub proof fn addresses_end_with_the_row(address: u64, size: Int) {
  require size >= 0
  claim cells.fits(offset_of(address), size) == (address + size - 1 <= u64.max_value())
}
