// Rules about several calls, each stated by a function that makes them. This file is only here for
// its proofs, and the package's users can't import it.
import sorted
import ./cells { Piece, Row }
import ./runs

// Whatever the row held before, a value that's just been written reads back whole.
pub fn write_then_read(edit row: Row<Text>, offset: Int, width: Int, value: Text) -> Bool {
  claim if width >= 1 and cells.fits(offset, width) { succeeds and result }
  claim if succeeds { row.holds_whole(offset, width) }

  row.write(offset, width, value)
  row.read(offset, width) is :whole(found) and found == value
}

// Moving a whole value never damages it, even if it lands on some of its own cells.
pub fn move_value(edit row: Row<Text>, source: Int, target: Int, width: Int) {
  require width >= 1
  claim succeeds == (cells.fits(source, width) and cells.fits(target, width))
  claim if succeeds and (old row).holds_whole(source, width) {
    row.holds_whole(target, width) and identical(row.cell(target), (old row).cell(source))
  }

  row.copy_range(source, target, width)
}

// If part of a value is saved elsewhere, overwritten and then put back, that value is whole again.
pub fn damage_then_repair(
  edit row: Row<Text>,
  offset: Int,
  width: Int,
  part: Int,
  size: Int,
  spare: Int,
) {
  require size >= 1 and offset <= part and part + size <= offset + width
  require spare + size <= offset or offset + width <= spare
  claim succeeds == (cells.fits(part, size) and cells.fits(spare, size))
  claim if succeeds { row.write_count() == (old row).write_count() + 1 }
  claim if succeeds and (old row).holds_whole(offset, width) {
    row.holds_whole(offset, width) and identical(row.cell(offset), (old row).cell(offset))
  }

  row.copy_range(part, spare, size)
  row.write(part, size, "other")
  row.copy_range(spare, part, size)
}

// Overwriting part of a value always shows, even if the new value is equal to the old one.
pub fn overwrite_part(
  edit row: Row<Text>,
  offset: Int,
  width: Int,
  part: Int,
  size: Int,
  value: Text,
) -> Bool {
  require 1 <= size < width and offset <= part and part + size <= offset + width
  claim if cells.fits(offset, width) { not row.holds_whole(offset, width) }
  claim if cells.fits(offset, width) {
    succeeds == (row.piece_count(offset, width) <= cells.max_pieces)
  }

  claim if succeeds { result }

  row.write(part, size, value)
  row.read(offset, width) is :pieces(_)
}

// Whatever a range held, it's a single gap once it's been erased.
pub fn erase_then_read(edit row: Row<Text>, offset: Int, size: Int) -> Bool {
  claim if size >= 1 and cells.fits(offset, size) { succeeds and result }
  claim if succeeds {
    every at in offset..offset + size { row.cell(at) is none }
  }

  row.erase(offset, size)
  row.first_piece(offset, size) is some(piece) and piece.size == size and piece.fragment is none
}

// Two repetitions of a fill never make a whole value between them, even if their cells line up.
pub fn splice_repetitions(edit row: Row<Text>, offset: Int, size: Int, width: Int, cut: Int) {
  require 1 <= cut < width and size == 2 * width
  claim succeeds == cells.fits(offset, size)
  claim if succeeds { not row.holds_whole(offset, width) }

  row.fill(offset, size, "value", width)
  row.copy_range(source: offset + width, target: offset, size: cut)
}

pub type Change = write | fill | copy_range | erase

// A change panics only if the row has run out of write numbers, or its sorted map has 2^48 entries.
// The claim names a private function of the map's, so it's kept out of the code that users import.
pub fn change(edit row: Row<Text>, call: Change, offset: Int, size: Int, other: Int, value: Text) {
  claim never panics except [runs.out_of_write_numbers, sorted.SortedMap.count_one_more]

  match call {
    :write => row.write(offset, size, value)
    :fill => row.fill(offset, size, value, width: other)
    :copy_range => row.copy_range(source: offset, target: other, size)
    :erase => row.erase(offset, size)
  }
}

// A piece of a longer read calls itself whole by the same rule as a read does.
pub proof fn whole_pieces_are_whole(row: Row<Text>, piece: Piece<Text>) {
  require piece.size >= 1 and row.holds(piece)
  claim (piece.whole() is not none) == row.holds_whole(piece.offset, piece.size)
  claim if piece.whole() is some(value) {
    row.cell(piece.offset) is some(cell) and cell.value == value
  }
}

// README.md tells users to convert unsigned 64-bit addresses with these two functions. Flipping the
// top bit keeps addresses in order, which `Int.wrap(address)` alone doesn't.
fn offset_of(address: u64) -> Int { Int.wrap(address ^ (1 << 63)) }
fn address_of(offset: Int) -> u64 { u64.wrap(offset) ^ (1 << 63) }

// Addresses are as far apart as their offsets, so none share a cell and neighbors stay neighbors.
pub proof fn addresses_keep_their_distance(a: u64, b: u64) {
  claim offset_of(b) - offset_of(a) == b - a
}

pub proof fn addresses_convert_back(address: u64, offset: Int) {
  claim address_of(offset_of(address)) == address and offset_of(address_of(offset)) == offset
}

// A range is accepted exactly when it ends by the highest address, so it never runs on into 0.
pub proof fn addresses_end_with_the_row(address: u64, size: Int) {
  require size >= 0
  claim cells.fits(offset_of(address), size) == (address + size - 1 <= u64.max_value())
}
