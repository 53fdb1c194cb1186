// Puts a million values through each operation, checks the results, and prints how long each took.
import random
import ../cells { Row }
import ./support/measure { timed }

const count = 1_000_000
const width = 8
const span = count * width

fn check_pieces(row: Row<Int>, offset: Int, size: Int, expected: Int) {
  :pieces(pieces) = row.read(offset, size) else panic("a long range was read as one value")
  if pieces.size != expected { panic("found {pieces.size} pieces, and not {expected}") }
}

fn main() {
  var row = Row<Int>.new(), slots = List.filled_by(count, slot => slot), rng = random.new(1)
  rng.shuffle(edit slots)

  timed("write in random order", () => {
    for slot in slots { row.write(slot * width, width, slot) }
  })

  timed("overwrite each", () => {
    for slot in slots { row.write(slot * width, width, -slot) }
  })

  timed("copy all, overlapping", () => row.copy_range(0, 3, span))
  timed("copy all back", () => row.copy_range(3, 0, span))
  timed("split each, and repair it", () => {
    for slot in slots {
      row.copy_range(slot * width + 2, -2, 2)
      row.write(slot * width + 2, 2, 0)
      row.copy_range(-2, slot * width + 2, 2)
    }
  })

  timed("read each", () => {
    for slot in slots {
      :whole(value) = row.read(slot * width, width) else panic("value {slot} isn't whole")
      if value != -slot { panic("value {slot} is {value}") }
    }
  })

  timed("read all", () => check_pieces(row, 0, span, count))
  timed("erase all", () => row.erase(0, span))
  check_pieces(row, 0, span, 1)

  timed("fill and copy half of the row", () => {
    row.fill(0, Int.max_value(), 0, width)
    row.copy_range(0, Int.min_value(), Int.max_value())
  })

  check_pieces(row, Int.min_value(), span, count)

  timed("read as many pieces as the limit allows", () => {
    check_pieces(row, 0, cells.max_pieces * width, cells.max_pieces)
  })

  timed("refuse to read half of the row", () => {
    _ = row.read(0, Int.max_value()) catch :too_many_pieces(_, _) { return }
    panic("the read wasn't refused")
  })
}
